// Series for generated tests, and a slow model that asks each of the hospital's staff in turn.
import ./helpers { hospital, in_hospital, source_a, source_b }
import ./notebook { Notebook }
import ./story { Span, Story }

pub table Line | text: Str                 | is_pronoun: Bool {
  manager      | "A manager spoke."        | false
  boss         | "An administrator spoke." | false
  nurse        | "A nurse spoke."          | false
  spring       | "It began last spring."   | false
  year         | "It began last year."     | false
  she          | "Then she left."          | true
  he           | "Then he left."           | true
}

pub type Linking = unlinked | to_a | also_to_a | to_b
pub type Lines = List<(Line, Linking)> where it.size <= 3
pub type Series = List<Lines> where it.size <= 3

fn story_of(lines: Lines) -> Story {
  var story = Story(lines.map(it => Text(it.0.text)).join("\n\n")), start = 0
  for (line, linking) in lines {
    span = Span { start, end: start + line.text.size }
    if linking != :unlinked {
      story.link(span, if linking == :to_b { source_b } else { source_a })
    }

    start = span.end + 2
  }

  story
}

pub fn book_from(published: Series, draft: Lines) -> Notebook {
  in_hospital(published.map(story_of), story_of(draft))
}

// What the stories say about Source A.
pub fn said(stories: [Lines]) -> List<Line> {
  var found = List<Line>()
  for lines in stories {
    var is_about_a = false
    for (line, linking) in lines {
      if linking != :unlinked { is_about_a = linking != :to_b }
      if is_about_a and (linking != :unlinked or line.is_pronoun) { found.push(line) }
    }
  }

  found
}

pub fn is_true_of(line: Line, job: Str, date: Str, is_woman: Bool) -> Bool {
  match line {
    :manager => job == "manager"
    :boss => job.ends_with("manager")
    :nurse => job == "nurse"
    :spring => date == "last spring"
    :year => date.starts_with("last")
    :she => is_woman
    :he => not is_woman
  }
}

pub fn model_count(lines: [Line]) -> Int {
  var count = 0
  for _, row in hospital().rows {
    for (is_woman, people) in [(true, row.women), (false, row.men)] {
      if lines.all(it => is_true_of(it, row.label(1), row.label(2), is_woman)) { count += people }
    }
  }

  count
}
