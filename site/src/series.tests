import ./helpers { hospital, linked, source_a, source_b }
import ./notebook { Notebook }
import ./story { Span }
import ./workplace { Wording }

fn in_hospital(published: List<Story>, story: Story) -> Notebook {
  Notebook { ..notebook.blank(), story, workplace: hospital(), published }
}

fn about_a(text: Str) -> Story { linked(text, [(text, source_a)]) }

test "a count combines every published story and the draft" {
  book = in_hospital([about_a("A manager spoke."), about_a("She left.")], about_a("Last spring."))
  expect (book.count(0), book.published_count(0), book.count(1)) == (1, 2, 61)
  expect book.printed(0).sightings.map(it => it.place) == [:published(0), :published(1)]
}

test "no phrase or pronoun carries into the next story" {
  expect in_hospital([about_a("An assistant")], about_a("manager")).count(0) == 7
  expect in_hospital([about_a("A manager spoke."), Story("She left.")], Story("He did.")).count(0)
    == 7
}

test "a published story is read with today's head counts and wording" {
  var book = in_hospital([about_a("A medic spoke.")], Story(""))
  expect book.count(0) == 61
  book.workplace.set_wording(:column(1), Wording { phrase: "medic", kinds: ["nurse"] })
  expect book.count(0) == 45
  book.workplace.remove_row(5)
  expect book.count(0) == 10
}

test "a blank story can't be published" {
  text = each("", " \n", "\u{a0}\u{200b}")
  var book = in_hospital([], Story(text))
  book.start_follow_up()
  book.add_published(text)
  expect book == in_hospital([], Story(text))
}

test "a source who's only in a published story is listed, until they're removed from them all" {
  shared = linked("A nurse left.", [("nurse", source_b), ("left", source_a)])
  var book = in_hospital([shared, shared], Story(""))
  expect book.sources() == [0, 1] and book.count(1) == 45
  book.remove_source(1)
  expect book.sources() == [0]
    and book.published == [linked("A nurse left.", [("left", source_a)]); 2]
  expect book.add_source() == 1 and book.count(1) == 61
}

// The rest compares the count with a slow model, which asks each of the hospital's staff in turn.
pub table Line | text: Str                 | is_pronoun: Bool {
  manager      | "A manager spoke."        | false
  boss         | "An administrator spoke." | false
  nurse        | "A nurse spoke."          | false
  spring       | "It began last spring."   | false
  year         | "It began last year."     | false
  she          | "Then she left."          | true
  he           | "Then he left."           | true
}

pub type Linking = unlinked | to_a | also_to_a | to_b
pub type Lines = List<(Line, Linking)> where it.size <= 3
pub type Series = List<Lines> where it.size <= 3

fn story_of(lines: Lines) -> Story {
  var story = Story(lines.map(it => Text(it.0.text)).join("\n\n")), start = 0
  for (line, linking) in lines {
    span = Span { start, end: start + line.text.size }
    if linking != :unlinked {
      story.link(span, if linking == :to_b { source_b } else { source_a })
    }

    start = span.end + 2
  }

  story
}

pub fn book_from(published: Series, draft: Lines) -> Notebook {
  in_hospital(published.map(story_of), story_of(draft))
}

// What the stories say about Source A.
pub fn said(stories: [Lines]) -> List<Line> {
  var found = List<Line>()
  for lines in stories {
    var is_about_a = false
    for (line, linking) in lines {
      if linking != :unlinked { is_about_a = linking != :to_b }
      if is_about_a and (linking != :unlinked or line.is_pronoun) { found.push(line) }
    }
  }

  found
}

pub fn is_true_of(line: Line, job: Str, date: Str, is_woman: Bool) -> Bool {
  match line {
    :manager => job == "manager"
    :boss => job.ends_with("manager")
    :nurse => job == "nurse"
    :spring => date == "last spring"
    :year => date.starts_with("last")
    :she => is_woman
    :he => not is_woman
  }
}

pub fn model_count(lines: [Line]) -> Int {
  var count = 0
  for _, row in hospital().rows {
    for (is_woman, people) in [(true, row.women), (false, row.men)] {
      if lines.all(it => is_true_of(it, row.label(1), row.label(2), is_woman)) { count += people }
    }
  }

  count
}

test "any series' count matches the model, and a follow-up doesn't change it" (
  published: Series,
  draft: Lines,
) {
  set_time_limit(120s)
  var book = book_from(published, draft)
  counts = [book.count(0), book.count(1)]
  expect counts[0] == model_count(said(published + [draft]))
  expect book.published_count(0) == model_count(said(published))
  book.start_follow_up()
  expect [book.count(0), book.count(1)] == counts and book.published_count(0) == counts[0]
}
