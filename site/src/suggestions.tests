import ./drawn_links { Linking, linked_in_part, places, story_of, without_last_gap }
import ./helpers { about_a, hospital, linked, source_a, source_b, subjects }
import ./workplace { Column, Row, Wording }

fn suggested(text: Str, place: Workplace, limit: Limit) -> List<(Text, Int)> {
  find(about_a(text), place, 0, limit).map(it => (it.story.text, it.count))
}

const telling = "A manager said she joined last spring."

test "each suggestion is as gentle as it can be, and the largest crowd comes first" {
  expect suggested(telling, hospital(), 3) == [
    ("An employee said she joined last spring.", 9),
    ("A manager said the source joined.", 7),
    ("An administrator said she joined last year.", 4),
  ]
}

test "a count that only equals the limit isn't enough" {
  expect not suggested(telling, hospital(), 9).any(((_, count)) => count == 9)
}

test "there's nothing to suggest above the limit, or if the whole staff is too few" {
  expect suggested("A manager spoke.", hospital(), 6).is_empty()
  expect suggested(telling, hospital(), 61).is_empty()
  expect suggested(telling, hospital(), 60) == [("An employee said the source joined.", 61)]
}

test "the count allows for a detail that the new words form by accident" {
  var place = hospital()
  senior = Wording { phrase: "senior employee", kinds: ["long ago"] }
  place.set_wording(:column(2), senior)
  expect suggested("A senior manager spoke.", place, 20) == [("A senior employee spoke.", 44)]
}

test "a cut that takes the source's only link gets no credit for the pronouns that it sets loose" {
  story = linked("It began last spring. She kept the logs.", [("last spring", source_a)])
  expect find(story, hospital(), 0, 13).map(it => (it.story.text, it.count))
    == [("It began last year. The source kept the logs.", 17)]
}

test "a cut isn't offered if it takes the link that another source's pronoun depends on" {
  story = linked("A manager spoke.\nIt began last spring. She kept the logs.", [
    ("A manager spoke.", source_a),
    ("last spring", source_a),
    ("last spring", source_b),
  ])
  expect clues.count(story, hospital(), 1) == 9
  expect find(story, hospital(), 0, 1).map(it => clues.count(it.story, hospital(), 1))
    == [9, 12, 13]
}

test "a cut isn't offered if it hands the source's pronoun to an earlier source" {
  story = linked("A nurse spoke.\nIt began last spring. She hid.\nA manager said she knew.", [
    ("A nurse spoke.", source_b),
    ("last spring", source_a),
    ("A manager said she knew.", source_a),
  ])
  expect find(story, hospital(), 0, 1).map(it => clues.count(it.story, hospital(), 1))
    == [45, 45, 45]
}

test "a new phrase that the page doesn't read back gets no credit for that" {
  var place = hospital()
  floor = Wording { phrase: "floor person", kinds: ["manager", "assistant manager"] }
  shop = Wording { phrase: "shop floor person", kinds: ["nurse"] }
  if edit place.columns.get(1) is some(role) { role.wordings = [floor, shop] }
  expect suggested("Two managers spoke.", place, 10) == [("Two floor people spoke.", 11)]
  expect suggested("A shop manager spoke.", place, 10) == [("A shop employee spoke.", 61)]
}

test "a phrase that's part of a reworded one goes with it" {
  var place = hospital()
  veteran = Wording { phrase: "veteran manager", kinds: ["long ago"] }
  place.set_wording(:column(2), veteran)
  expect suggested("A veteran manager spoke.", place, 20) == [("An employee spoke.", 61)]
}

test "no part of a phrase is left behind when one that overlaps it is reworded" {
  var place = Workplace {}
  role = place.add_column(Column { name: "Role", catch_all: "employee" })
  shift = place.add_column(Column { name: "Shift" })
  for (job, hours, women) in [
    ("shift lead", "night shift", 1),
    ("shift lead", "day shift", 8),
    ("packer", "night shift", 6),
    ("packer", "day shift", 30),
  ] {
    id = place.add_row(Row { women })
    place.set_kind(id, role, job)
    place.set_kind(id, shift, hours)
  }

  expect suggested("A night shift lead spoke.", place, 5) == [("An employee spoke.", 45)]
}

test "nothing is suggested if it would turn a second person into the source" {
  expect suggested("A nurse said she told her manager, and he laughed.", hospital(), 5).is_empty()
  expect suggested("“He lied,” she said.", hospital(), 5).is_empty()
  expect suggested("A nurse told a manager.", hospital(), 5).is_empty()
}

test "phrases clash if they have no kind in common, though each two of them do" {
  var place = hospital()
  place.set_wording(:column(1), Wording { phrase: "veteran", kinds: ["manager", "nurse"] })
  place.set_wording(:column(1), Wording { phrase: "junior", kinds: ["assistant manager", "nurse"] })
  expect not suggested("An administrator, a veteran.", place, 10).is_empty()
  expect suggested("An administrator, a veteran, a junior.", place, 10).is_empty()
}

test "a story with a detail under each of many columns still gets a suggestion" {
  var place = Workplace {}, text = ""
  (alone, rest) = (place.add_row(Row { women: 1 }), place.add_row(Row { men: 50 }))
  for i in 0..12 {
    column = place.add_column(Column { name: "Column {i}" })
    place.set_kind(alone, column, "rare{i}")
    place.set_kind(rest, column, "usual{i}")
    text.add("It's rare{i}. ")
  }

  expect suggested(text, place, 5).map(((_, count)) => count) == [51]
}

// The rest compares the count with a slow model, which asks each of the hospital's staff in turn.
table Piece     | text: Str {
  manager       | "a manager"
  assistant     | "an assistant manager"
  administrator | "administrators"
  nurse         | "the nurse"
  spring        | "last spring"
  year          | "last year"
  long_ago      | "long ago"
  she           | "she"
  his           | "his badge"
  quote         | "\""
  stop          | "so.\n"
}

fn is_true_of(piece: Piece, row: Row, is_woman: Bool) -> Bool {
  (job, date) = (row.label(1), row.label(2))
  match piece {
    :manager => job == "manager"
    :assistant => job == "assistant manager"
    :administrator => job.ends_with("manager")
    :nurse => job == "nurse"
    :spring => date == "last spring"
    :year => date.starts_with("last")
    :long_ago => date == "long ago"
    :she => is_woman
    :his => not is_woman
    :quote | :stop => true
  }
}

fn model_count(pieces: [Piece]) -> Int {
  var count = 0
  for _, row in hospital().rows {
    if pieces.all(piece => is_true_of(piece, row, true)) { count += row.women }
    if pieces.all(piece => is_true_of(piece, row, false)) { count += row.men }
  }

  count
}

// Tries each job with each date, whether or not the hospital has such a person.
fn is_possible(pieces: [Piece]) -> Bool {
  for job in ["manager", "assistant manager", "nurse"] {
    for date in ["last spring", "last fall", "long ago"] {
      row = Row { kinds: Map.of_pairs([(1, Text(job)), (2, Text(date))]) }
      for is_woman in [true, false] {
        if pieces.all(piece => is_true_of(piece, row, is_woman)) { return true }
      }
    }
  }

  false
}

type SmallLimit = Int where 1 <= it <= 60

test "any story's count matches the model, and a low one has a way out if it could be one person's" (
  pieces: List<Piece>,
  limit: SmallLimit,
) {
  set_time_limit(120s)
  text = "Then {pieces.map(piece => piece.text).join(" ")}"
  story = about_a(text)
  count = crowd.count(hospital().groups(), clues.details_about(story, hospital(), 0))
  expect count == model_count(pieces)
  expect find(story, hospital(), 0, limit).is_empty() == (count > limit or not is_possible(pieces))
}

// These draw stories about several people. Source A is always the woman who joined last spring.
table Line    | text: Str                                | passage: Str       | linking: Linking {
  whole       | "A manager said she knew."               | "A manager said"   | :to_a
  quoted      | "“As a female manager, I knew.”"         | "a female"         | :to_a
  only_a_date | "It began last spring."                  | "last spring"      | :to_a
  pronoun     | "She kept her notes."                    | ""                 | :unlinked
  other       | "A nurse who joined last spring agreed." | "A nurse who"      | :to_b
  spokeswoman | "A manager said she was unaware."        | "manager said she" | :to_someone_else
  loose       | "Managers were hired last spring."       | ""                 | :unlinked
}

type Lines = List<Line> where it.size <= 5

test "a suggestion leaves other people's paragraphs alone, and counts each pronoun that it leaves" (
  lines: Lines,
  limit: SmallLimit,
) {
  set_time_limit(120s)
  texts = lines.map(line => Text(line.text))
  paragraphs = lines.flat_map(it => linked_in_part(it.text, it.passage, it.linking, "\n\n"))
  story = story_of(without_last_gap(paragraphs))
  for suggestion in find(story, hospital(), 0, limit) {
    new_texts = suggestion.story.text.split_text("\n\n").map(it => Text(it))
    var was_source_last = false
    for i, line in lines {
      if line.linking is :to_a | :to_b { was_source_last = line.linking == :to_a }
      if line.linking == :to_a or (line == :pronoun and was_source_last) {
        // The hospital has 44 women.
        if new_texts[i].lower_ascii().contains("she ") { expect suggestion.count <= 44 }
      } else {
        expect new_texts[i] == texts[i]
        expect subjects(suggestion.story, places(new_texts)[i]) == subjects(story, places(texts)[i])
      }
    }
  }
}

// Each line that's linked by only its date loses that link if the date is cut.
table Report  | text: Str                            | passage: Str       | linking: Linking {
  first       | "A manager said she knew."           | "manager said she" | :to_a
  second      | "A nurse agreed."                    | "A nurse agreed."  | :to_b
  date        | "It began last spring."              | "last spring"      | :to_a
  shared_date | "It began last spring."              | "last spring"      | :to_both
  late_date   | "As she said, it began last spring." | "last spring"      | :to_both
  pronoun     | "Then she hid."                      | ""                 | :unlinked
}

// For each paragraph that has a pronoun, the sources whom it counts toward.
fn pronouns_by_paragraph(story: Story) -> Map<Int, List<Int>> {
  pronouns = mentions.find(story.text, hospital()).filter(it => it.is_pronoun())
  Map.of(
    pronouns,
    pronoun => (
      story.text[..pronoun.span.start].count("\n\n"),
      [0, 1].filter(source => not clues.about(story, [pronoun], source).is_empty()),
    ),
  )
}

test "each pronoun that a suggestion leaves counts toward the same sources as before" {
  set_time_limit(120s)
  reports = [each(Report.all), each(Report.all), each(Report.all)]
  paragraphs = reports.flat_map(it => linked_in_part(it.text, it.passage, it.linking, "\n\n"))
  story = story_of(without_last_gap(paragraphs))
  before = pronouns_by_paragraph(story)
  for suggestion in find(story, hospital(), 0, each(1, 13)) {
    for paragraph, sources in pronouns_by_paragraph(suggestion.story) {
      expect before.get(paragraph) == sources
    }
  }
}
