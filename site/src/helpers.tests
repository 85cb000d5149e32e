import ./story { Span, Story, Subject }

// Where `part` first comes in a text.
pub fn span_of(text: Str, part: Str) -> Span {
  start = text.find_bytes(part) else panic("the text doesn't have {part}")
  Span { start, end: start + part.size }
}

pub fn linked(text: Str, passages: [(Str, Subject)]) -> Story {
  var story = Story(text)
  for (passage, subject) in passages { story.link(span_of(text, passage), subject) }
  story
}

// The text of each link to a subject, in the story's order.
pub fn passages(story: Story, subject: Subject) -> List<Text> {
  links = story.links.filter(link => link.subject == subject).sorted_by(link => link.span.start)
  links.map(link => Text(link.span.of(story.text)))
}

pub const source_a = Subject.source(0)
pub const source_b = Subject.source(1)
