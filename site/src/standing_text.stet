// Keeps an edit from changing the links on text that it hasn't touched. Comparing drafts can take
// such text for a copy of it that was replaced, and give it that copy's links.
import ./prose
import ./revision
import ./story { Span, Splice, Story }

// The part of the old text whose links an edit may change. If a paste replaces part of a sentence,
// the rest goes with whichever sentence it now belongs to.
pub fn reach(before: Str, splice: Splice) -> Span {
  if not revision.is_one(splice) { return prose.with_blanks(before, splice.span) }

  start = sentence_around(before, splice.span.start).start
  end = sentence_around(before, splice.span.end).end
  prose.with_blanks(before, Span { start, end })
}

// It's empty at a place between two sentences.
fn sentence_around(text: Str, at: Size) -> Span {
  sentence = prose.sentence_at(text, at)
  if sentence.start < at < sentence.end { sentence } else { Span { start: at, end: at } }
}

// Gives the text on each side of `reach` the links that it had in the original.
pub fn keep_links(edit story: Story, original: Story, reach: Span) {
  head = Span { start: 0, end: reach.start }
  tail = Span { start: reach.end, end: original.text.size }
  copy_links(edit story, original, head, 0)
  copy_links(edit story, original, tail, story.text.size - tail.size())
}

fn copy_links(edit story: Story, original: Story, from: Span, start: Size) {
  to = Span { start, end: start + from.size() }
  links = original.links_in(from, start)
  if story.has_links(to, links) { return }
  story.relink(to, links)
  story.join_links(to.start)
  story.join_links(to.end)
}
