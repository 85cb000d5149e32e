// Carries links over an edit by the words that the old text and the new share, in order.
import diff
import ./alignment { Match }
import ./splices
import ./story { Link, Span, Splice, Story }

// Makes an edit as if nothing in it had moved.
pub fn replaced(take story: Story, whole: Splice) -> Story {
  splice = without_same_start(story.text, whole)
  if shared_words(story.text, splice) is some(segments) {
    return word_by_word(story, splice.span.start, segments)
  }

  for link in story.links.filter(it => swallows(splice.span, it.span)) {
    story.unlink(link.span, link.subject)
  }

  story.apply(splice)
  story
}

fn without_same_start(text: Str, splice: Splice) -> Splice {
  head = splice.span.of(text).common_prefix(splice.text).size
  Splice {
    span: Span { ..splice.span, start: splice.span.start + head },
    text: splice.text[head..],
  }
}

// Without this, a story that's typed over would be linked to everyone who was in the old one.
fn swallows(replaced: Span, passage: Span) -> Bool {
  replaced.start <= passage.start and passage.end <= replaced.end and replaced != passage
}

// It's none unless the two texts have enough in common for the new one to be an edit of the old.
fn shared_words(text: Str, splice: Splice) -> List<diff.Segment>? {
  if splices.is_short(splice) { return none }
  segments = diff.words(splice.span.of(text), splice.text)
  kept = segments.sum(it => if it.kind == :same { it.text.size } else { 0 })
  if kept * 2 < min(splice.span.size(), splice.text.size) { none } else { segments }
}

fn word_by_word(take story: Story, from: Size, segments: [diff.Segment]) -> Story {
  var start = from, end = from
  for segment in segments {
    if segment.kind == :removed {
      end += segment.text.size
      continue
    }

    added = if segment.kind == :added { segment.text } else { "" }
    if start < end or not added.is_empty() {
      story.apply(Splice { span: Span { start, end }, text: added })
    }

    start += segment.text.size
    end = start
  }

  story.apply(Splice { span: Span { start, end }, text: "" })
  story
}

// The links that an edited sentence would have if nothing else had changed. `text` is the new one.
pub fn links_alone(original: Story, text: Str, sentence: Match) -> List<Link> {
  (before, after) = (sentence.before, sentence.after)
  segments = diff.words(before.of(original.text), after.of(text))
  alone = word_by_word(original, before.start, segments)
  alone.links_in(Span { ..before, end: before.start + after.size() }, after.start)
}
