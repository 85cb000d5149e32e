// Text from a web page or a PDF has characters that don't show, and ligatures.
import json
import random
import test_tabs { css, open_tab }
import ./clues
import ./drawn_links { Linking, Passage, story_of }
import ./example
import ./helpers { about_a, book_of, infirmary, linked, passages, source_a, source_b }
import ./mentions
import ./page_helpers { card_counts, counts, headline, open_backup_in, open_book, paste_draft }
import ./pasting_helpers { in_order, paragraph, pasted, redrafted, replaced, sample }
import ./story { Span, Story }
import ./suggestions
import ./words
import ./workplace { Column, Row, Wording, Workplace }

const unseen_characters: List<Text> = ["\u{ad}", "\u{200b}", "\u{2060}"]

test "a character that doesn't show hides no detail, and is reworded with it" with test_tabs {
  for i, unseen in unseen_characters {
    tab = open_tab("/", browser: "browser {i}")
    draft =
      tab.value("Story").replace("spring", "spr{unseen}ing").replace("A driver", "A dri{unseen}ver")
    paste_draft(tab, draft)
    expect tab.value("Story") == draft and counts(tab) == ["Source A 1", "Source B 29"]
    expect card_counts(tab) == ["13", "10", "8", "6", "6"]
    tab.click("Use this: The source, last year")
    expect tab.value("Story")
      == draft.replace("She", "The source").replace("last spr{unseen}ing", "last year")
  }
}

test "a ligature is read as its letters, and those in other words stay" with test_tabs {
  text = "A ﬁnance oﬃcer saw the ﬁles."
  rows: List<(Text, u8, u8)> = [("finance officer", 1, 1), ("clerk", 20, 18)]
  tab = open_book(book_of(about_a(text), 1, rows))
  expect headline(tab) == "2 of 40 fit Source A" and card_counts(tab) == ["40"]
  tab.click(css(".suggestions li button"))
  expect tab.value("Story") == "An employee saw the ﬁles."
}

test "a paragraph that's moved, and edited to have a ligature, keeps its link" {
  nurse = "A nurse in oncology saw the charts on the desk."
  porter = "A porter said the carts were left in the hall."
  spokesman = "A spokesman said he could not comment."
  others = "{porter}\n\n{spokesman}\n\nInspectors are due back next month."
  story = linked("{nurse}\n\n{others}", [
    (nurse, source_a),
    (porter, source_b),
    (spokesman, :someone_else),
  ])
  edited = nurse.replace("charts", "old ﬁles")
  revised = redrafted(story, "{others}\n\n{edited}")
  expect passages(revised, source_a) == [edited] and passages(revised, source_b) == [porter]
  expect passages(revised, :someone_else) == [spokesman]
  expect infirmary(revised).count(0) == 3 and infirmary(revised).count(1) == 11
}

// The rest compares all that the page works out from a disguised text with the same for a plain
// one.
const ligatures: List<(Text, Text)> = [
  ("ffi", "ﬃ"), ("ffl", "ﬄ"), ("ff", "ﬀ"), ("fi", "ﬁ"), ("fl", "ﬂ"), ("st", "ﬅ"), ("st", "ﬆ"),
]

// Seed 0 changes nothing. The others put unseen characters anywhere, some thickly and some thinly.
fn disguised(text: Str, seed: u8) -> Text {
  if seed == 0 { return text }
  var rng = random.new(seed), joined = Text(text), scattered = ""
  for (letters, ligature) in ligatures {
    if rng.below(2) == 0 { joined = joined.replace(letters, ligature) }
  }

  for c in joined.chars {
    while rng.below(2 + Int(seed) % 8) == 0 { scattered.add(unseen_characters[rng.below(3)]) }
    scattered.push_char(c)
  }

  scattered + unseen_characters[rng.below(3)]
}

fn undisguised(text: Str) -> Text {
  var plain = Text(text)
  for unseen in unseen_characters { plain = plain.replace(unseen, "") }
  for (letters, ligature) in ligatures { plain = plain.replace(ligature, letters) }
  plain
}

fn office(seed: u8) -> Workplace {
  var place = Workplace {}
  role = place.add_column(Column {
    name: "Role",
    catch_all: disguised("employee", seed),
    wordings: [
      Wording {
        phrase: words.without_article(disguised("an hourly boss", seed)),
        kinds: ["finance officer", "midwife"],
      },
    ],
  })

  floor = place.add_column(Column { name: "Floor" })
  for (job, level, women, men) in [
    ("the finance officer", "first floor", 1, 1),
    ("finance officer", "6:30 staff", 2, 3),
    ("A midwife", "first floor", 4, 0),
    ("midwife", "IT", 3, 1),
    ("RNs", "A wing", 9, 2),
    ("RNs", "B wing", 20, 6),
  ] {
    id = place.add_row(Row { women, men })
    place.set_kind(id, role, disguised(job, seed))
    place.set_kind(id, floor, disguised(level, seed))
  }

  place
}

// The second part of each line is its passage.
const lines: List<(Text, Text, Text, Linking)> = [
  ("", "A finance officer said she’d go.", " ", :to_a),
  ("So ", "an officer, a female finance officer", " left. ", :to_a),
  ("It was an Alaska ", "finance officer", ". ", :to_a),
  ("", "First floor fitters saw her inbox.", " ", :to_a),
  ("It’s on the ", "first floor", ", in a wing. ", :to_a),
  ("“I don't like 'finance officers',” ", "the first floor woman", " said. ", :to_a),
  ("", "“I'm a finance officer,” she said.", "\n", :to_a),
  ("", "Two midwives in IT spoke.", " ", :to_b),
  ("“Why?” first asked Mr. Hale, ", "an RN", " in A wing. ", :to_b),
  ("", "One of the 6:30 staff is an hourly boss.", "\n\n", :to_b),
  ("", "He is a finance officer.", " ", :to_someone_else),
  ("", "On the first floor, officials saw a midwife (in IT).", " ", :to_b),
  ("", "One, on the first floor, of the first floor staff left, on the first\nfloor.", " ", :to_a),
  ("She came first\n\nFloor tiles fell. ", "", "", :unlinked),
  ("“Why?” first she asked. ", "", "", :unlinked),
]

type Picks = List<u8> where it.size <= 4

fn disguised_story(picks: [u8], seed: u8) -> Story {
  story_of(picks.flat_map(pick => {
    (before, passage, after, linking) = lines[Int(pick) % lines.size]
    [
      Passage { text: disguised(before, seed) },
      Passage { text: disguised(passage, seed), linking, gap: disguised(after, seed) },
    ]
  }))
}

// Each source's count and mentions, and the mentions that are asked about.
fn reading(story: Story, place: Workplace) -> List<Text> {
  found = mentions.find(story.text, place)
  [
    clues.about(story, found, 0),
    clues.about(story, found, 1),
    clues.loose(story, found, [0, 1]),
  ].map(mentioned => mentioned.map(it => undisguised(it.span.of(story.text))).join("|"))
    + ["{clues.count(story, place, 0)} and {clues.count(story, place, 1)}"]
}

fn cards(story: Story, place: Workplace, source: u8) -> List<Text> {
  suggestions.find(story, place, source, 12)
    .map(it => "{it.count}: {undisguised(it.story.text)} {it.changes.size}")
}

test "a disguised story, table or wording has the plain one's counts and cards" (
  picks: Picks,
  story_seed: u8,
  table_seed: u8,
) {
  set_time_limit(120s)
  (plain, plain_place) = (disguised_story(picks, 0), office(0))
  (story, place) = (disguised_story(picks, story_seed), office(table_seed))
  expect reading(story, place) == reading(plain, plain_place)
  expect cards(story, place, 0) == cards(plain, plain_place, 0)
  expect cards(story, place, 1) == cards(plain, plain_place, 1)
}

test "an unseen character that's typed anywhere changes no count" (picks: Picks) {
  set_time_limit(120s)
  (story, place) = (disguised_story(picks, 0), office(0))
  wanted = reading(story, place)
  for at in 0..=story.text.size {
    if not story.text.is_boundary(at) { continue }
    typed = pasted(story, Span { start: at, end: at }, unseen_characters[at % 3])
    expect reading(typed, place) == wanted
  }
}

test "a draft that's only disguised, or no longer is, changes no count" (
  picks: Picks,
  seed: u8,
  draft_seed: u8,
) {
  set_time_limit(120s)
  story = disguised_story(picks, seed)
  draft = redrafted(story, disguised(undisguised(story.text), draft_seed))
  expect reading(draft, office(0)) == reading(disguised_story(picks, 0), office(0))
}

test "a draft that's edited as well as disguised keeps its links, whole or in part" (seed: u8) {
  set_time_limit(120s)
  edited = in_order([1, 6, 2, 3, 4, 5, 7]).replace("twice", "again")
  wanted = reading(redrafted(sample, edited), example.warehouse())
  expect wanted.last() == "1 and 29"
  expect reading(redrafted(sample, disguised(edited, seed)), example.warehouse()) == wanted
  for part in ["last spring", "A driver said he", paragraph(5)] {
    expect reading(replaced(part, disguised(part, seed)), example.warehouse())
      == reading(sample, example.warehouse())
  }
}

test "a wording that was saved before words were read as they look keeps its kinds" with test_tabs {
  text = "A trucker spoke."
  rows: List<(Text, u8, u8)> = [("dri\u{ad}vers", 1, 2), ("ﬂeet oﬃcer", 4, 0), ("clerk", 20, 18)]
  var book = book_of(about_a(text), 1, rows)
  if edit book.workplace.columns.get(1) is some(role) {
    role.wordings = [Wording { phrase: "trucker", kinds: ["dri ver", "ﬂeet oﬃcer", "gone"] }]
  }

  tab = open_book(book)
  expect headline(tab) == "7 of 45 fit Source A"
  tab.paste("Story", "Yes. ")
  tab.reload()
  expect headline(tab) == "7 of 45 fit Source A" and tab.stored_keys(:local) == ["notebook"]

  other = open_tab("/", browser: "laptop")
  open_backup_in(other, json.encode(book))
  expect headline(other) == "7 of 45 fit Source A"
  other.click("Undo")
  expect headline(other) == "1 of 159 fits Source A"
}
