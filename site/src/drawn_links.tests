// The ways in which a generated test links a passage, and the story that its passages make.
import ./helpers { source_a, source_b, span_of }
import ./story { Span, Story, Subject }
import ./words

// A passage's opening is all before its first space, with any punctuation.
pub type Linking =
  | unlinked
  | to_a
  | to_b
  | to_both
  | to_someone_else
  | opening_to_someone_else  // The rest is A's.
  | opening_to_b             // The rest is nobody's.
  | first_word_to_b          // So is any punctuation after that word.
  | run_on                   // It's A's, along with all that comes before it.

// `gap` comes after the passage, and isn't part of it.
pub data Passage { text: Text, linking: Linking = :unlinked, gap: Text = "" }

pub fn story_of(passages: [Passage]) -> Story {
  var story = Story(text_of(passages))
  for i, whole in spans_of(passages) {
    for (span, subject) in links(passages[i], whole) { story.link(span, subject) }
  }

  story
}

fn links(passage: Passage, whole: Span) -> List<(Span, Subject)> {
  opening = Span { ..whole, end: whole.start + passage.text.cut(' ').0.size }
  match passage.linking {
    :unlinked => []
    :to_a => [(whole, source_a)]
    :to_b => [(whole, source_b)]
    :to_both => [(whole, source_a), (whole, source_b)]
    :to_someone_else => [(whole, :someone_else)]
    :opening_to_someone_else => [(whole, source_a), (opening, :someone_else)]
    :opening_to_b => [(opening, source_b)]
    :first_word_to_b => [
      (Span { ..whole, end: whole.start + words.split(passage.text)[0].span.end }, source_b),
    ]
    :run_on => [(Span { start: 0, end: whole.end }, source_a)]
  }
}

pub fn text_of(passages: [Passage]) -> Text { passages.map(it => it.text + it.gap).join("") }

// Where each passage is in the story that they make.
pub fn spans_of(passages: [Passage]) -> List<Span> {
  var spans = List<Span>(), start = 0
  for it in passages {
    spans.push(Span { start, end: start + it.text.size })
    start += it.text.size + it.gap.size
  }

  spans
}

pub fn without_last_gap(take passages: List<Passage>) -> List<Passage> {
  if edit passages.last() is some(last) { last.gap = "" }
  passages
}

// Puts a blank line between each two.
pub fn as_paragraphs(passages: [Passage]) -> List<Passage> {
  without_last_gap(passages.map(it => Passage { ..it, gap: "\n\n" }))
}

// Where each of these paragraphs is, once they're joined.
pub fn places(paragraphs: [Text]) -> List<Span> {
  spans_of(as_paragraphs(paragraphs.map(text => Passage { text })))
}

// A text in which only the first copy of some words is linked.
pub fn linked_in_part(text: Str, part: Str, linking: Linking, gap: Str) -> List<Passage> {
  span = span_of(text, part)
  [
    Passage { text: text[..span.start] },
    Passage { text: part, linking },
    Passage { text: text[span.end..], gap },
  ]
}
