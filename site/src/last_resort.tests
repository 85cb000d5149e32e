// The suggestion that's offered when the search finds none.
import ./clues
import ./crowd
import ./drawn_links { Linking, Passage, story_of }
import ./helpers { about_a, book_of, hospital, linked, passages, source_a, source_b }
import ./mentions
import ./story { Story }
import ./suggestions

fn offered(story: Story) -> List<(Text, Int)> {
  suggestions.find(story, hospital(), 0, 17).map(it => (it.story.text, it.count))
}

test "a gap is left where a cut would give the source a pronoun that's nobody's" {
  expect offered(linked("She left. Last spring; it began.", [("Last spring; it began.", source_a)]))
    == [("She left. […]; it began.", 61)]
}

test "a gap doesn't join two sentences that its detail ran across" {
  story = linked("She met the Asst.{each(" ", "\n")}Manager there.", [("Manager there.", source_a)])
  book = book_of(story, 1, [("Asst. Manager", 1, 1), ("cook", 1, 30)])
  expect suggestions.find(book.story, book.workplace, 0, 5).map(it => (it.story.text, it.count))
    == [("She met the \n\n[…] there.", 33)]
}

test "a pronoun on the line before a source's words is theirs, and counts on the card" {
  expect offered(linked("She joined last\nspring and left.", [("spring and left.", source_a)]))
    == [("She joined and left.", 44)]
}

test "none is needed where the cut takes its comma, since the sentences then stay apart" {
  expect offered(linked("She left. Last spring, it began.", [("Last spring, it began.", source_a)]))
    == [("She left. It began.", 61)]
}

test "a gap is left where a cut would give the source the next word's detail" {
  expect offered(linked("Last spring managers met.", [("Last spring", source_a)]))
    == [("[…] managers met.", 61)]
}

test "a gap is left where the neutral word is itself too rare a kind" {
  text = "The waitress spoke."
  book = book_of(about_a(text), 1, [("server", 2, 2), ("cook", 1, 30)])
  expect [3, 4]
      .flat_map(limit => suggestions.find(book.story, book.workplace, 0, limit))
      .map(it => (it.story.text, it.count))
    == [("The server spoke.", 4), ("The […] spoke.", 35)]
}

test "only the pronouns that would move are linked, each to all of its sources" {
  story = linked("A nurse spoke. She knew.\nIt began last spring. She hid. So, he said.", [
    ("A nurse spoke.", source_b),
    ("began last", source_a),
    ("last spring", :source(2)),
    ("last spring", :source(3)),
    ("he said", :someone_else),
  ])
  [card] = suggestions.find(story, hospital(), 0, 17) else panic("there's one card")
  expect card.story.text == "A nurse spoke. She knew.\nIt began. She hid. So, he said."
  expect [source_a, source_b, :source(2), :source(3), :someone_else].map(
    it => passages(card.story, it).join("|")
  ) == ["began", "A nurse spoke.", "She", "She", "he said"]
}

// The rest draws stories from scraps with any links, so that cuts take links and join sentences.
// A pronoun's place among the scraps stands for the #, so that it can be told from the others.
table Scrap | text: Str {
  date      | "last spring"
  opening   | "Last spring"
  wrapped   | "last\nspring"
  job       | "a manager"
  pronoun   | "she/#"
  subject   | "She/#"
  filler    | "it began"
  quote     | "“Why?”"
}

table Ending | text: Str {
  space      | " "
  comma      | ", "
  stop       | ". "
  line       | ".\n"
}

// Two rows leave a scrap unlinked, since only an unlinked pronoun can change hands. The last links
// just a scrap's end, and the punctuation after it.
table Tie         | linking: Linking {
  unlinked        | :unlinked
  still_unlinked  | :unlinked
  to_a            | :to_a
  to_b            | :to_b
  to_both         | :to_both
  to_someone_else | :to_someone_else
  end_to_a        | :to_a
}

type Scraps = List<(Scrap, Ending, Tie)> where it.size <= 7

fn written(scraps: Scraps) -> List<Passage> {
  var all = List<Passage>()
  for i, (scrap, ending, tie) in scraps {
    text = scrap.text.replace("#", "{i}")
    if tie == :end_to_a {
      all.push(Passage { text: text[..text.size - 3] })
      all.push(Passage { text: text[text.size - 3..] + ending.text, linking: tie.linking })
    } else {
      all.push(Passage { text, linking: tie.linking, gap: ending.text })
    }
  }

  all
}

// For each pronoun, whether it counts toward Source A, counts toward Source B, and is asked about.
fn pronouns(story: Story) -> Map<u8, List<Bool>> {
  found = mentions.find(story.text, hospital()).filter(it => it.is_pronoun())
  lists = [
    clues.about(story, found, 0),
    clues.about(story, found, 1),
    clues.loose(story, found, [0, 1]),
  ]
  Map.of(found, it => (story.text[it.span.end + 1], lists.map(list => list.has(it))))
}

type SmallLimit = Int where 1 <= it <= 60

test "a warned source whose details don't clash has a card, which is exact and moves no pronoun" (
  scraps: Scraps,
  limit: SmallLimit,
) {
  set_time_limit(120s)
  (story, place) = (story_of(written(scraps)), hospital())
  details = clues.details_about(story, place, 0)
  cards = suggestions.find(story, place, 0, limit)
  expect cards.is_empty()
    == (clues.count(story, place, 0) > limit or not crowd.clashing(details).is_empty())
  for card in cards {
    expect card.count == clues.count(card.story, place, 0) and card.count > limit
    for number, now in pronouns(card.story) { expect pronouns(story).get(number) == now }
  }
}
