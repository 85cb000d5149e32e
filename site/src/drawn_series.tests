// Series for generated tests, and a slow model that asks each of the hospital's staff in turn.
import ./drawn_links { Linking, Passage, as_paragraphs, story_of }
import ./helpers { hospital, in_hospital }
import ./notebook { Notebook }

pub table Line | text: Str                 | is_pronoun: Bool {
  manager      | "A manager spoke."        | false
  boss         | "An administrator spoke." | false
  nurse        | "A nurse spoke."          | false
  spring       | "It began last spring."   | false
  year         | "It began last year."     | false
  she          | "Then she left."          | true
  he           | "Then he left."           | true
}

// The model only knows of lines that are all one source's. It counts Source A, who has two rows.
pub table Tie | linking: Linking {
  unlinked    | :unlinked
  to_a        | :to_a
  also_to_a   | :to_a
  to_b        | :to_b
}

pub type Lines = List<(Line, Tie)> where it.size <= 3
pub type Series = List<Lines> where it.size <= 3

fn written(lines: Lines) -> List<Passage> {
  as_paragraphs(lines.map(((line, tie)) => Passage { text: line.text, linking: tie.linking }))
}

pub fn book_from(published: Series, draft: Lines) -> Notebook {
  in_hospital(published.map(lines => story_of(written(lines))), story_of(written(draft)))
}

// What the stories say about Source A.
pub fn said(stories: [Lines]) -> List<Line> {
  var found = List<Line>()
  for lines in stories {
    var is_about_a = false
    for (line, tie) in lines {
      if tie != :unlinked { is_about_a = tie != :to_b }
      if is_about_a and (tie != :unlinked or line.is_pronoun) { found.push(line) }
    }
  }

  found
}

pub fn is_true_of(line: Line, job: Str, date: Str, is_woman: Bool) -> Bool {
  match line {
    :manager => job == "manager"
    :boss => job.ends_with("manager")
    :nurse => job == "nurse"
    :spring => date == "last spring"
    :year => date.starts_with("last")
    :she => is_woman
    :he => not is_woman
  }
}

pub fn model_count(lines: [Line]) -> Int {
  var count = 0
  for _, row in hospital().rows {
    for (is_woman, people) in [(true, row.women), (false, row.men)] {
      if lines.all(it => is_true_of(it, row.label(1), row.label(2), is_woman)) { count += people }
    }
  }

  count
}
