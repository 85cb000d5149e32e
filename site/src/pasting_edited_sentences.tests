// What becomes of a lightly edited sentence when a pasted draft cuts or adds text around it.
import test_tabs { css, open_tab }
import ./drawn_links { Linking, Passage, as_paragraphs, places, story_of }
import ./drawn_stories { Paragraph, Sentence, Words, pasted_between }
import ./helpers { linked, passages, source_a, source_b, span_of, subjects }
import ./page_helpers { counts, paste_draft, questions, select_paragraph }
import ./pasting_helpers { in_order, paragraph, redrafted, replaced, sample }
import ./story { Span, Story }

test "an edited paragraph doesn't take the link of the one that's cut before it" with test_tabs {
  draft = in_order([1, 2, 3, 4, 5, 7]).replace("other work", "a new job")
  expect passages(redrafted(sample, draft), source_a) == [paragraph(2)]
  tab = open_tab("/")
  paste_draft(tab, draft)
  expect not tab.texts(css(".highlights .linked")).has("The")
  expect counts(tab) == ["Source A 6", "Source B 29"]
}

test "someone else's edited paragraph is still all theirs after a source's is cut" {
  (part, text) = ("spokesman said", "spokesman told us")
  revised = redrafted(sample, in_order([1, 2, 3, 5, 6, 7]).replace(part, text))
  expect passages(revised, :someone_else) == [paragraph(5).replace(part, text)]
  expect passages(revised, source_b).is_empty()
}

test "a source's edited paragraph is still all theirs after an unlinked one is cut" with test_tabs {
  declined = "The manager of the depot declined to comment."
  tab = open_tab("/")
  select_paragraph(tab, 5)
  tab.press("right")
  tab.paste("Story", "\n\n{declined}")
  expect questions(tab) == [declined, paragraph(7)]

  paste_draft(tab, sample.text.replace("got no reply", "heard nothing"))
  expect tab.texts(css(".highlights .linked.tint-0"))[3..] == [
    "The",
    "manager",
    ", who joined",
    "last spring",
    ", raised the matter twice in writing and heard nothing.",
  ]
  expect counts(tab) == ["Source A 1", "Source B 29"] and questions(tab) == [paragraph(7)]
}

test "whichever paragraph is cut, any word of another can change and leave the links as they were" {
  (cut, edited) = (each(1..=7), each(1..=7))
  if cut == edited { return }
  order = List.filled_by(7, i => i + 1).filter(number => number != cut)
  old_words = paragraph(edited).split(' ').list()
  for i in 0..old_words.size {
    text = (old_words[..i] + ["new"] + old_words[i + 1..]).join(" ")
    revised = redrafted(sample, in_order(order).replace(paragraph(edited), text))
    for number in order {
      now = span_of(revised.text, if number == edited { text } else { paragraph(number) })
      was = subjects(sample, span_of(sample.text, paragraph(number)))[0]
      expect subjects(revised, now).all(it => it == was)
    }
  }
}

test "a cut sentence that's more like the new one doesn't count, if others stand between" {
  (cut, edited) = ("The manager saw the logs today.", "The driver saw the logs.")
  story = linked("{cut}\nNobody came.\n{edited}", [(cut, source_a), (edited, source_b)])
  revised = redrafted(story, "Nobody came.\nThe driver saw the logs today.")
  expect passages(revised, source_b) == ["The driver saw the logs today."]
  expect passages(revised, source_a).is_empty()
}

test "nor does a cut copy of the sentence, if the rest of its own paragraph stands" {
  own = "She would not comment. A manager left."
  story = linked("She would not comment.\n{own}", [(own, source_a)])
  draft = "She would not comment today. A manager left."
  expect passages(redrafted(story, draft), source_a) == [draft]
}

test "two like sentences that are both edited keep their own links" {
  (first, second) =
    ("The manager said the logs were altered.", "The driver said the logs were altered.")
  story = linked("{first}\n{second}", [(first, source_a), (second, source_b)])
  (one, two) =
    ("The manager said the records were changed.", "The trucker said the logs were altered.")
  revised = redrafted(story, "{one}\n{two}")
  expect passages(revised, source_a) == [one] and passages(revised, source_b) == [two]
}

test "a sentence is judged whole, even if it has a title in it or only its start is selected" {
  expect passages(replaced("{paragraph(6)}\n\nThe driver", "The trucker"), source_a)
    == [paragraph(2)]
  story = linked("The manager left.\nThe old driver Mr. Hale is looking for work.", [
    ("The manager left.", source_a),
  ])
  expect redrafted(story, "The young trucker Mr. Hale is looking for work.").links.is_empty()
}

test "a source's sentence that's merged into the one before it is still theirs" {
  lead = "The plant kept shipping all through the summer"
  story = linked("{lead}.\nShe joined last spring.", [("She joined last spring.", source_a)])
  revised = redrafted(story, "{lead}, and she joined last spring.")
  expect revised.is_all_about(span_of(revised.text, "she joined last spring"), source_a)
  expect not revised.is_about(0, source_a)
}

// These draw a sentence, a link for each of its words, a light edit, and what happens around it.
type Edit = replace | insert | delete | move
type Around = cut | added(Paragraph) | much_cut_and_added
type Others = List<Paragraph> where it.size <= 3
type Tag = same | source_b | someone_else | nobody
type Tags = List<Tag> where it.size <= 7

data Draft {
  words: Words,
  linking: Linking,
  tags: Tags,
  follower: Sentence?,
  change: Edit,
  from: u8,
  to: u8,
}

// Three words are its own, so no other sentence is as like it.
fn Draft.old_words(self) -> List<Text> {
  Set.of(@words.map(word => Text(word.name))).keys() + ["own", "words", "here"]
}

fn Draft.new_words(self) -> List<Text> {
  var words = @old_words()
  from = Int(@from) % words.size
  match @change {
    :replace => words[from] = "fresh"
    :insert => words.insert(Int(@to) % (words.size + 1), "fresh")
    :delete => _ = words.remove(from)
    :move => words.insert(Int(@to) % words.size, words.remove(from))
  }

  words
}

fn Draft.paragraph(self, words: [Text]) -> Text {
  text = words.join(" ")
  rest = @follower.map(it => " {it.text()}") else ""
  "{text[..1].upper_ascii()}{text[1..]}.{rest}"
}

fn word_span(words: [Text], index: Int, start: Size) -> Span {
  Span { start: 0, end: words[index].size }.shifted(start + words[..index].sum(it => it.size + 1))
}

test "whatever is cut or added around a lightly edited sentence, its words keep their links" (
  draft: Draft,
  others: Others,
  around: Around,
  own_place: u8,
  other_place: u8,
  head: u8,
  tail: u8,
) {
  (old_words, new_words) = (draft.old_words(), draft.new_words())
  (was, now) = (draft.paragraph(old_words), draft.paragraph(new_words))
  var paragraphs = others.map(it => it.passage())
  place = Int(own_place) % (paragraphs.size + 1)
  paragraphs.insert(place, Passage { text: was, linking: draft.linking })
  olds = paragraphs.map(it => it.text)
  var news = copy olds
  news[place] = now
  match around {
    :cut => if Int(other_place) % olds.size != place {
      _ = news.remove(Int(other_place) % olds.size)
    }
    :added(added) => news.insert(Int(other_place) % (olds.size + 1), added.text())
    :much_cut_and_added => news = ["Nothing else was left of it. ".repeat(9).trim(), now]
  }

  var story = story_of(as_paragraphs(paragraphs))
  old_spans =
    List.filled_by(old_words.size, i => word_span(old_words, i, places(olds)[place].start))
  for i, tag in draft.tags[..min(draft.tags.size, old_spans.size)] {
    match tag {
      :same => {}
      :source_b => story.link(old_spans[i], source_b)
      :someone_else => story.link(old_spans[i], :someone_else)
      :nobody => story.relink(old_spans[i], [])
    }
  }

  // The selection takes in each paragraph that differs, and any amount more.
  first = olds.common_prefix(news).size
  last_ones = olds[first..].reversed().common_prefix(news[first..].reversed()).join("\n\n")
  same_head = max(olds[..first].join("\n\n").size - head, 0)
  same_tail = max(last_ones.size - tail, 0)
  text = news.join("\n\n")

  // To put a single letter over a selection is to type.
  if olds == news or text.size - same_head - same_tail == 1 { return }
  revised = pasted_between(story, text, same_head, same_tail)
  start = span_of(revised.text, now).start
  for i, word in new_words {
    old_index = old_words.find(word) else continue
    expect subjects(revised, word_span(new_words, i, start))
      == subjects(story, old_spans[old_index])
  }
}
