// Decides which words a link button acts on.
import ./glyphs
import ./prose
import ./story { SourceId, Span, Story, Subject }

// It's the selected words, or the caret's sentence. That may really be two, so "Someone else" stops
// short of any other stretch of it in which a source is spoken of.
pub fn passage(story: Story, selection: Span, subject: Subject) -> Span? {
  claim if selection.size() == 0 and subject == :someone_else and result is some(span) {
    spares_sources(story, span, prose.stretch_at(story.text, selection.start))
  }

  whole = try prose.passage_at(story.text, selection)
  if selection.size() > 0 or subject != :someone_else { return whole }
  text = story.text
  var span = try prose.stretch_at(text, selection.start).intersection(whole)
  while span.start > whole.start {
    earlier = prose.stretch_at(text, glyphs.trim_end(text[..span.start]).size)
    start = max(earlier.start, whole.start)
    if has_source(story, Span { start, end: span.start }) { break }
    span = Span { ..span, start }
  }

  while span.end < whole.end {
    end = prose.stretch_at(text, text.size - glyphs.trim_start(text[span.end..]).size).end
    if has_source(story, Span { start: span.end, end }) { break }
    span = Span { ..span, end }
  }

  span
}

spec fn spares_sources(story: Story, span: Span, clicked: Span) -> Bool {
  every at in span.start..span.end {
    every source: SourceId { clicked.has(at) or not story.is_about(at, :source(source)) }
  }
}

fn has_source(story: Story, span: Span) -> Bool {
  story.links.any(link => link.subject != :someone_else and link.span.overlaps(span))
}
