// What becomes of links when some or all of a story is selected and pasted over.
import ./clipping { Clipping }
import ./drawn_links { Linking, Passage, places, story_of, text_of, without_last_gap }
import ./helpers { linked, passages, source_a, source_b, span_of, subjects }
import ./pasting_helpers { in_order, paragraph, pasted, redrafted, replaced, sample }
import ./story { Span, Story }
import ./typing
import ./words

fn with_one_moved(from: Int, to: Int) -> List<Int> {
  var order: List<Int> = [1, 2, 3, 4, 5, 6, 7]
  order.insert(to, order.remove(from))
  order
}

// Expects a draft with the example's paragraphs in this order to have the example's links.
fn expect_example_links(draft: Text, order: [Int]) {
  revised = redrafted(sample, draft)
  paragraphs = draft.split_text("\n\n")
  for (subject, numbers) in [(source_a, [2, 6]), (source_b, [4, 4]), (:someone_else, [5, 5])] {
    var expected = List<Text>()
    for i, number in order {
      if numbers.has(number) { expected.push(paragraphs[i]) }
    }

    expect passages(revised, subject) == expected
  }
}

test "the example keeps its links whichever paragraph is moved, and wherever to" {
  order = with_one_moved(each(0..7), each(0..7))
  expect_example_links(in_order(order), order)
}

test "a draft can have both moved paragraphs and edited ones" {
  order = [1, 2, 3, 4, 6, 5, 7]
  draft = in_order(order).replace("nationwide", "national").replace("twice refused", "once refused")
  expect_example_links(draft, order)
}

test "a paragraph that's edited keeps its link while any other is moved" {
  (from, to, edited) = (each(0..7), each(0..7), each(1..=7))
  if edited == from + 1 { return }
  order = with_one_moved(from, to)
  draft = in_order(order).replace(paragraph(edited), paragraph(edited).replace_first(" ", " new "))
  expect_example_links(draft, order)
}

test "a paragraph that's edited keeps its link while those on each side of it swap" {
  order = [3, 2, 1, 6, 5, 4, 7]
  draft = in_order(order).replace("blank sheets", "empty forms").replace("altered", "changed")
  expect_example_links(draft, order)
}

test "a sentence that's both edited and moved keeps its link" {
  revised = redrafted(sample, in_order([1, 6, 2, 3, 4, 5, 7]).replace("no reply", "no answer"))
  expect passages(revised, source_a)
    == [paragraph(6).replace("no reply", "no answer"), paragraph(2)]
}

test "two sources' edited paragraphs can swap, and neither gets the other's details" {
  draft = in_order([1, 2, 3, 6, 5, 4, 7])
    .replace("twice in writing", "three times in writing")
    .replace("twice refused", "had refused")
    .replace("company spokesman", "firm spokesman")
    .replace("blank sheets", "empty sheets")
  revised = redrafted(sample, draft)
  at = span_of(draft, "last spring").start
  expect not revised.is_about(at, source_b) and revised.is_about(at, source_a)
}

test "with every paragraph edited, any two can swap or one can move, and each word keeps its links" {
  set_time_limit(120s)
  (from, to) = (each(0..7), each(0..7))
  var order = with_one_moved(0, 0)
  if each(true, false) { order.swap(from, to) } else { order = with_one_moved(from, to) }
  texts = order.map(number => paragraph(number).replace_first(" ", " new "))
  revised = redrafted(sample, texts.join("\n\n"))
  for i, place in places(texts) {
    was = subjects(sample, span_of(sample.text, paragraph(order[i])))[0]
    for word in words.within(revised.text, place) {
      now = subjects(revised, word.span)[0]

      // A new word may be asked about where the old ones are someone else's.
      expect now == was or (word.lower == "new" and was == [:someone_else] and now.is_empty())
    }
  }
}

test "new text doesn't take the link of the sentences that have moved from its place" {
  story = linked("We saw. We told.\nOne.\nTwo.\nThree.", [("We saw. We told.", source_a)])
  revised = redrafted(story, "A nurse left.\nOne.\nTwo.\nThree.\nWe told. We saw.")
  expect passages(revised, source_a).join(" ") == "We told. We saw."
}

test "a repeated sentence goes with its paragraph, and otherwise its copies are matched in order" {
  story = linked("A nurse came. She left.\nA cook came. She left.", [
    ("A nurse came. She left.", source_a),
    ("A cook came. She left.", :someone_else),
  ])
  swapped = redrafted(story, "A cook came. She left.\nA nurse came. She left.")
  expect passages(swapped, source_a) == ["A nurse came. She left."]
  expect passages(swapped, :someone_else) == ["A cook came. She left."]

  regrouped = redrafted(story, "She left.\nShe left.\nA nurse came. A cook came.")
  expect regrouped.is_about(0, source_a) and regrouped.is_about(10, :someone_else)
}

test "if one copy of a sentence is deleted, the other doesn't take its link" {
  var story = linked("She left.\nA nurse came in.\nShe left.", [("She left.", :someone_else)])
  story.link(span_of(story.text, "A nurse came in.\nShe left."), source_a)
  revised = redrafted(story, "A nurse came in.\nShe left.")
  expect passages(revised, source_a) == [revised.text] and revised.links.size == 1
}

test "a link that's lost its words doesn't stay on their full stop" {
  story = linked("The plant was shut, a nurse said.", [("a nurse said.", source_a)])
  expect redrafted(story, "The plant was shut, .").links.is_empty()
}

test "a link that she put on a full stop moves with its sentence" {
  story = linked("Go.\nOne more!\nAnd another!", [(".", source_a)])
  expect passages(redrafted(story, "One more!\nAnd another!\nGo."), source_a) == ["."]
}

test "a new order is followed even if the selection isn't known" {
  var clipping = Clipping {}
  draft = in_order([1, 2, 3, 4, 5, 7, 6])
  revised = typing.follow(sample, draft, none, draft.size, edit clipping)
  expect passages(revised, source_a) == [paragraph(2), paragraph(6)]
}

test "only the words that are kept from someone else's passage stay marked" {
  text = paragraph(5).replace("spokesman said he", "manager said she")
  expect passages(replaced(paragraph(5), text), :someone_else)
    == ["A company ", " said ", " was “not aware of any altered records.”"]
}

test "a new sentence in a draft isn't someone else's, in their passage's place or beside it" {
  added = "A manager said he was hired last spring."
  instead = redrafted(sample, sample.text.replace(paragraph(5), added))
  expect passages(instead, :someone_else).is_empty()
  beside = redrafted(sample, sample.text.replace(paragraph(5), "{added}\n\n{paragraph(5)}"))
  expect passages(beside, :someone_else) == [paragraph(5)]
}

test "someone else's passage doesn't spread over a paste that begins inside it" {
  revised = replaced("altered records.”\n\n{paragraph(6)}", "logs.”\n\nA manager left.")
  expect passages(revised, :someone_else) == ["A company spokesman said he was “not aware of any"]
}

test "what's typed inside someone else's passage is theirs, even at either end" {
  for (part, text) in [("spokesman", "lawyer"), ("A company", "Its"), ("records.”", "logs”")] {
    expect passages(replaced(part, text), :someone_else) == [paragraph(5).replace(part, text)]
  }
}

test "a word that's typed over a marked letter isn't marked, even if it begins with that letter" {
  story = linked("So I said.", [("I", :someone_else)])
  expect entered(story, span_of(story.text, "I"), "IT", :type_over).links.is_empty()
}

test "nor is one that's typed over a marked letter in quotation marks" {
  story = linked("So “I” said.", [("“I”", :someone_else)])
  expect entered(story, span_of(story.text, "“I”"), "IT", :type_over).links.is_empty()
}

test "what replaces a source's passage is theirs" {
  for text in ["“", "T", "A packer agreed.", "The manager left."] {
    expect passages(replaced(paragraph(6), text), source_a) == [paragraph(2), text]
  }
}

test "what replaces some words of a source's passage is theirs" {
  (part, text) = each(
    ("We were handed", "He handed us"),
    ("raised the matter", "told a packer"),
    ("The manager, who", "The supervisor, who"),
    ("last spring", "last fall in cold storage"),
  )
  expect passages(replaced(part, text), source_a)
    == [2, 6].map(it => paragraph(it).replace(part, text))
}

// These draw whole stories. Some sentences share words, and some run into their neighbors.
table Sentence | text: Str {
  manager      | "The manager spoke."
  aide         | "The manager’s aide spoke."
  driver       | "The driver refused two loads."
  title        | "Ms. Hale joined last spring."
  question     | "“Why?” she asked."
  answer       | "“Who knows?” she asked."
  country      | "He left the U.S."
  lower_case   | "iPhones were banned."
  unfinished   | "The café was just…"
  short        | "Not so."
}

data Line {
  sentence: Sentence,
  linking: Linking,
  new_place: u8,
  ended_paragraph: Bool,
  ends_paragraph: Bool,
}

fn written(lines: [Line], ends_paragraph: fn(Line) -> Bool) -> List<Passage> {
  without_last_gap(lines.map(it => Passage {
    text: it.sentence.text,
    linking: it.linking,
    gap: if ends_paragraph(it) { "\n\n" } else { " " },
  }))
}

test "pasting any run of sentences back in any order changes nobody's links" (
  drawn: List<Line>,
  left_before: u8,
  left_after: u8,
) {
  lines = Map.of(drawn, line => (line.sentence, line)).values()
  (from, to) = (Int(left_before) % 3, lines.size - left_after % 3)
  if from >= to { return }
  story = story_of(written(lines, it => it.ended_paragraph))
  selected = span_of(story.text, text_of(written(lines[from..to], it => it.ended_paragraph)))
  shuffled = lines[from..to].sorted_by(line => line.new_place)
  revised = pasted(story, selected, text_of(written(shuffled, it => it.ends_paragraph)))
  for line in lines {
    text = line.sentence.text
    expect subjects(revised, span_of(revised.text, text))
      == subjects(story, span_of(story.text, text))
  }

  // Each sentence has a word in any link that it has, so a link without one is a stray.
  for link in revised.links {
    expect link.span.of(revised.text).lower_ascii().bytes.any(byte => byte is 'a'..='z')
  }
}

// These draw new text for someone else's passage. Some of the words begin as others do.
type Word = a | an | he | her | man | manager | machinist | said | last | spring

data Phrase { first: Word, rest: List<Word> }

fn Phrase.words(self) -> List<Text> { ([@first] + @rest).map(word => Text(word.name)) }

type Selection = exact | with_blanks | without_quotes | with_next_word | whole_story
type Entry = paste | type_over | delete_and_type

fn entered(story: Story, selected: Span, text: Str, entry: Entry) -> Story {
  if entry == :paste { return pasted(story, selected, text) }
  var edited = story, span = selected
  keys = text.char_list().map(key => "{key}")
  for key in (if entry == :delete_and_type { [""] + keys } else { keys }) {
    edited = pasted(edited, span, key)
    span = Span { start: span.start + key.size, end: span.start + key.size }
  }

  edited
}

test "however a passage is replaced, no word is someone else's unless it was before" (
  old_words: Phrase,
  new_words: Phrase,
  is_own_paragraph: Bool,
  selection: Selection,
  entry: Entry,
) {
  (was, now) = (old_words.words().join(" "), new_words.words().join(" "))
  gap = if is_own_paragraph { "\n" } else { " " }
  (lead, tail) = ("We were told by one of the staff that", "Nobody would say any more.")
  story = linked("{lead}{gap}“{was}”{gap}{tail}", [("“{was}”", :someone_else)])

  // In a longer draft, a whole sentence that keeps most of its words has been edited, not replaced.
  (olds, news) = (Set.of(old_words.words()), Set.of(new_words.words()))
  is_edit = olds.intersection(news).size * 2 > max(olds.size, news.size)
  if is_edit and is_own_paragraph and selection is :with_next_word | :whole_story { return }

  (selected, text) = match selection {
    :exact => ("“{was}”", now)
    :with_blanks => ("{gap}“{was}”{gap}", "{gap}“{now}”{gap}")
    :without_quotes => ("“{was}”", now)
    :with_next_word => ("“{was}”{gap}Nobody", "“{now}”{gap}Nobody")
    :whole_story => (story.text, "{lead}{gap}“{now}”{gap}{tail}")
  }

  var span = span_of(story.text, selected)
  if selection == :without_quotes {
    span = Span { start: span.start + "“".size, end: span.end - "”".size }
  }

  revised = entered(story, span, text, entry)
  for word in words.split(revised.text) {
    is_marked = revised.links.any(link => link.span.overlaps(word.span))
    expect not is_marked or olds.has(word.lower)
  }
}
