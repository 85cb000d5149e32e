// What most tests share: ways to build and read a story, and two small workplaces.
import ./example
import ./notebook { Notebook }
import ./story { Span, Splice, Story, Subject }
import ./suggestions
import ./workplace { Column, Row, Wording, Workplace }

// Where `part` first comes in a text.
pub fn span_of(text: Str, part: Str) -> Span {
  start = text.find_bytes(part) else panic("the text doesn't have {part}")
  Span { start, end: start + part.size }
}

pub fn linked(text: Str, passages: [(Str, Subject)]) -> Story {
  var story = Story(text)
  for (passage, subject) in passages { story.link(span_of(text, passage), subject) }
  story
}

pub fn about_a(text: Str) -> Story { linked(text, [(text, source_a)]) }

// The text of each link to a subject, in the story's order.
pub fn passages(story: Story, subject: Subject) -> List<Text> {
  links = story.links.filter(link => link.subject == subject).sorted_by(link => link.span.start)
  links.map(link => Text(link.span.of(story.text)))
}

// Whom each byte of a span is about.
pub fn subjects(story: Story, span: Span) -> List<List<Subject>> {
  everyone: List<Subject> = [source_a, source_b, :someone_else]
  List.filled_by(span.size(), i => everyone.filter(it => story.is_about(span.start + i, it)))
}

pub const source_a = Subject.source(0)
pub const source_b = Subject.source(1)

// 61 people. There are 7 managers, of whom 2 are women, and 1 of those joined last spring.
pub fn hospital() -> Workplace {
  var place = Workplace {}
  boss = Wording { phrase: "administrator", kinds: ["manager", "assistant manager"] }
  role = place.add_column(Column { name: "Role", catch_all: "employee", wordings: [boss] })
  recent = Wording { phrase: "last year", kinds: ["last spring", "last fall"] }
  joined = place.add_column(Column { name: "Joined", wordings: [recent] })
  for (job, date, women, men) in [
    ("manager", "last spring", 1, 2),
    ("manager", "long ago", 1, 3),
    ("assistant manager", "last fall", 3, 1),
    ("nurse", "last spring", 8, 2),
    ("nurse", "long ago", 30, 5),
    ("IT", "long ago", 1, 4),
  ] {
    id = place.add_row(Row { women, men })
    place.set_kind(id, role, job)
    place.set_kind(id, joined, date)
  }

  place
}

pub fn in_hospital(published: List<Story>, story: Story) -> Notebook {
  Notebook { ..notebook.blank(), story, workplace: hospital(), published }
}

// A new story with 28 staff, of whom 17 are nurses. Only Role has words that fit everyone.
pub fn infirmary(story: Story) -> Notebook {
  var book = Notebook { ..notebook.blank(), story }
  for (job, department, date, women, men) in [
    ("nurse", "oncology", "2019", 1, 0),
    ("nurse", "oncology", "last spring", 1, 1),
    ("nurse", "intensive care", "2019", 9, 3),
    ("nurse", "night shift", "last spring", 2, 0),
    ("porter", "oncology", "2019", 4, 7),
  ] {
    id = book.workplace.add_row(Row { women, men })
    for i, kind in [job, department, date] { book.workplace.set_kind(id, i + 1, kind) }
  }

  book
}

// A new story, with a row of women and men for each of these kinds under one column.
pub fn book_of(story: Story, column: Int, rows: [(Text, u8, u8)]) -> Notebook {
  var book = Notebook { ..notebook.blank(), story }
  for (kind, women, men) in rows {
    book.workplace.set_kind(book.workplace.add_row(Row { women, men }), column, kind)
  }

  book
}

// The example, with its third paragraph linked to Source A, and other words for its "She".
pub fn example_about(person: Str) -> Notebook {
  var book = example.open()
  book.link(span_of(book.story.text, book.story.text.split_text("\n\n")[2]), source_a)
  book.story.apply(Splice { span: span_of(book.story.text, "She"), text: person })
  book
}

// The example once it has run, with an empty draft. `card` is the place of the card that was used.
pub fn example_published(card: Size) -> Notebook {
  var book = example.open()
  book.story = suggestions.find(book.story, book.workplace, 0, 5)[card].story
  book.start_follow_up()
  book
}
