// A text field only reports its whole new text. This works out what changed, so that links follow.
import diff
import ./story { Link, Span, Splice, Story }

// Text that was cut, with its links, which are measured from its own start.
pub data Clipping { text: Text = "", links: List<Link> = [] }

// Shorter text than this is typed and not moved, so a match with the clipping would be chance.
const min_passage_size = 8

// The caret settles where an edit was made when the text alone can't, as with a doubled letter.
pub fn follow(story: Story, text: Str, caret: Int, edit clipping: Clipping) -> Story {
  claim result.text == text

  splice = difference(story.text, text, caret)
  if as_revision(story, splice) is some(revised) and revised.text == text { return revised }

  var edited = story
  for link in story.links {
    if swallows(splice.span, link.span) { edited.unlink(link.span, link.subject) }
  }

  edited.apply(splice)
  if splice.text == clipping.text { restore(edit edited, clipping, splice.span.start) }
  if splice.text.is_empty() and splice.span.size() >= min_passage_size {
    clipping = clip(story, splice.span)
  }

  edited
}

fn difference(before: Str, after: Str, caret: Int) -> Splice {
  claim before[..result.span.start] + result.text + before[result.span.end..] == after

  tail = before.common_suffix(after.slice(caret, after.size) else after).size
  (old_rest, new_rest) = (before[..before.size - tail], after[..after.size - tail])
  head = old_rest.common_prefix(new_rest).size
  Splice { span: Span { start: head, end: old_rest.size }, text: new_rest[head..] }
}

// Without this, a story that's typed over would be linked to everyone who was in the old one.
fn swallows(replaced: Span, passage: Span) -> Bool {
  replaced.start <= passage.start and passage.end <= replaced.end and replaced != passage
}

// If an edited draft is pasted over the old one, links follow the words that the two have in
// common.
fn as_revision(story: Story, splice: Splice) -> Story? {
  if min(splice.span.size(), splice.text.size) < min_passage_size { return none }
  segments = diff.words(splice.span.of(story.text), splice.text)
  kept = segments.sum(it => if it.kind == :same { it.text.size } else { 0 })
  if kept * 2 < min(splice.span.size(), splice.text.size) { return none }

  var revised = story, start = splice.span.start, end = splice.span.start
  for segment in segments {
    if segment.kind == :removed {
      end += segment.text.size
      continue
    }

    added = if segment.kind == :added { segment.text } else { "" }
    if start < end or not added.is_empty() {
      revised.apply(Splice { span: Span { start, end }, text: added })
    }

    start += segment.text.size
    end = start
  }

  revised.apply(Splice { span: Span { start, end }, text: "" })
  revised
}

fn clip(story: Story, cut: Span) -> Clipping {
  var links = List<Link>()
  for link in story.links {
    if not link.span.overlaps(cut) { continue }
    (start, end) = (max(link.span.start, cut.start), min(link.span.end, cut.end))
    links.push(Link { ..link, span: Span { start: start - cut.start, end: end - cut.start } })
  }

  Clipping { text: cut.of(story.text), links }
}

fn restore(edit story: Story, clipping: Clipping, at: Size) {
  claim story.text == old story.text

  for link in clipping.links {
    story.link(Span { start: at + link.span.start, end: at + link.span.end }, link.subject)
  }
}
