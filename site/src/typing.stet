// A text field only reports its whole new text. This works out what changed, so that links follow.
import diff
import ./alignment { Match }
import ./drafts
import ./glyphs
import ./prose
import ./revision { Edit }
import ./someone_else
import ./spelling
import ./standing_text
import ./story { Link, SourceId, Span, Splice, Story, Subject, covers, place_after }
import ./words

// Text that was cut or dragged, with its links. `sentences` has those that it took whole.
pub data Clipping { passage: Story = Story(""), sentences: List<Span> = [] }

pub fn Clipping.without(self, source: SourceId) -> Clipping {
  var rest = self
  rest.passage.drop_links(link => link.subject == :source(source))
  rest
}

// It's none if some text isn't what was cut. The blanks at its ends may differ, since a browser
// takes or adds them to keep a story's spacing, as Chromium does in a drag.
pub fn Clipping.pasted_as(self, text: Str) -> Clipping? {
  claim if text == @passage.text { result == self }
  claim if result is some(it) {
    it.passage.text == text and text.trim() == @passage.text.trim()
  }

  if text == @passage.text { return self }
  if text.is_blank() or text.trim() != @passage.text.trim() { return none }
  (from, to) = (without_blanks(@passage.text), without_blanks(text))
  var passage = Story(text)
  passage.relink(to, @passage.links_in(from, to.start))
  sentences = @sentences.map(
    it => Span { start: it.start - from.start, end: it.end - from.start }.shifted(to.start)
  )
  pasted = Clipping { passage, sentences }
  if pasted.is_worth_following() { pasted } else { none }
}

fn without_blanks(text: Str) -> Span {
  Span { start: text.size - text.trim_start().size, end: text.trim_end().size }
}

pub fn Clipping.linked_sentences(self) -> List<Span> {
  @sentences.filter(span => @passage.links.any(link => link.span.overlaps(span)))
}

// Shorter text than this is typed and not moved, so a match with the clipping would be chance.
const min_passage_size = 8

// But a whole sentence may be shorter, as "He ran." is.
fn Clipping.is_worth_following(self) -> Bool {
  @passage.text.size >= min_passage_size
    or (@passage.text.char_count() > 1 and not @linked_sentences().is_empty())
}

// `selected` is what was selected before the edit. The caret settles where an edit was made when
// the text alone can't, as with a doubled letter.
pub fn follow(
  story: Story,
  text: Str,
  selected: Span?,
  caret: Int,
  edit clipping: Clipping,
) -> Story {
  spec change = replacement(story.text, text, selected, caret)
  spec cut = (old clipping).pasted_as(change.text)
  claim result.text == text
  claim standing_text.keeps_words_linked(story, change, result)

  // Text that's only added changes no link on the rest, and joins the passages as `Story.apply`
  // says. If it's what was last cut, it gets its sources back.
  claim if is_addition(story, change) {
    keeps_all_links(story, change, result)
      and if cut is some(it) {
        has_sources_of(result, it.passage, change.span.start)
      } else {
        result == story.spliced(change)
      }
  }

  // Wherever a whole sentence that has links lands, it has exactly those.
  claim if cut is some(it) {
    every sentence in it.linked_sentences() {
      has_links_of(result, it.passage, sentence, change.span.start)
    }
  }

  claim if change.text.is_empty()
      and (change.span.size() >= 8 or clip(story, change.span).is_worth_following()) {
    clipping == clip(story, change.span)
  } else {
    clipping == old clipping
  }

  splice = replacement(story.text, text, selected, caret)
  pasted = clipping.pasted_as(splice.text)
  if is_addition(story, splice) { return with_addition(story, splice, pasted) }

  var edited = traced_as_seen(story, splice, text, pasted)
  if pasted is some(it) { restore_sentences(edit edited, it, splice.span.start) }
  if splice.text.is_empty() {
    removed = clip(story, splice.span)
    if removed.is_worth_following() { clipping = removed }
  }

  edited
}

// Whether an edit replaces nothing, and isn't inside a passage about someone else.
pub fn is_addition(story: Story, splice: Splice) -> Bool {
  splice.span.size() == 0
    and not story.links.any(it => it.subject == :someone_else and it.span.overlaps(splice.span))
}

spec fn keeps_all_links(story: Story, addition: Splice, edited: Story) -> Bool {
  every at in 0..story.text.size {
    every subject: Subject {
      edited.is_about(place_after(at, addition), subject) == story.is_about(at, subject)
    }
  }
}

spec fn has_sources_of(story: Story, passage: Story, start: Int) -> Bool {
  every link in passage.links {
    every at in link.span.start..link.span.end {
      link.subject == :someone_else
        or passage.is_about(at, :someone_else)
        or story.is_about(start + at, link.subject)
    }
  }
}

// `passage` stands in the story at `start`, where this part of it has exactly the same links.
spec fn has_links_of(story: Story, passage: Story, part: Span, start: Int) -> Bool {
  every at in part.start..part.end {
    every subject: Subject {
      story.is_about(start + at, subject) == passage.is_about(at, subject)
    }
  }
}

fn with_addition(story: Story, splice: Splice, pasted: Clipping?) -> Story {
  var edited = story.spliced(splice)
  cut = pasted else return edited
  restore(edit edited, cut.passage, splice.span.start)
  restore_sentences(edit edited, cut, splice.span.start)
  edited
}

// Drafts are compared as they look, or a word that has gained a soft hyphen would be a new word.
fn traced_as_seen(story: Story, splice: Splice, text: Str, pasted: Clipping?) -> Story {
  proved require splice.span.end <= story.text.size
  proved require text
    == story.text[..splice.span.start] + splice.text + story.text[splice.span.end..]
  claim result.text == text
  claim standing_text.keeps_words_linked(story, splice, result)

  is_plain = glyphs.is_as_seen(splice.span.of(story.text)) and glyphs.is_as_seen(splice.text)
  if is_plain or not revision.is_one(splice) or pasted is not none {
    return traced(story, splice, text, pasted)
  }

  seen = spelling.as_seen(story)
  start = glyphs.as_seen(story.text[..splice.span.start]).size
  end = glyphs.as_seen(story.text[..splice.span.end]).size
  change = Splice { span: Span { start, end }, text: glyphs.as_seen(splice.text) }
  seen_text = seen.text[..start] + change.text + seen.text[end..]
  var edited = spelling.as_entered(traced(seen, change, seen_text, none), text)
  standing_text.keep_links(edit edited, story, splice)
  edited
}

// Traces the replaced text's links into the new text. `text` is the whole story's, afterward.
fn traced(story: Story, splice: Splice, text: Str, pasted: Clipping?) -> Story {
  proved require splice.span.end <= story.text.size
  proved require text
    == story.text[..splice.span.start] + splice.text + story.text[splice.span.end..]
  claim result.text == text
  claim standing_text.keeps_words_linked(story, splice, result)

  tracing = drafts.trace(story.text, splice.span, text, splice.new_span())
  changes = revision.of(story.text, splice, text)
  var edited = around_moves(story, splice, tracing.moved)
  if edited.text != text { panic("putting the moved sentences back gives the new text") }

  // Each step from here on overrules those before it.
  for it in changes.edits { follow_alone(edit edited, story, it) }
  replaces_mark = someone_else.is_replaced(story, splice.span)
  if replaces_mark {
    someone_else.unmark_new_words(edit edited, story, splice.span, tracing)
  }

  keep_links(edit edited, story, changes.edits.flat_map(it => it.words_left))
  for span in changes.new_paragraphs { unlink_new(edit edited, span, tracing.moved) }
  for it in changes.moved_edits { follow_moved(edit edited, story, it) }
  if pasted is some(it) { restore(edit edited, it.passage, splice.span.start) }
  keep_links(edit edited, story, changes.unchanged + tracing.kept)
  standing_text.keep_links(edit edited, story, splice)

  if replaces_mark or (splice.span.size() > 0 and words.has_any(splice.text)) {
    drop_strays(edit edited, splice.new_span(), tracing.kept)
  }

  edited
}

// All that was replaced, even if the new text begins as the old did. Some edits don't replace the
// selection, such as the browser's own Undo, and a long one is taken to begin with a sentence.
pub fn replacement(before: Str, after: Str, selected: Span?, caret: Int) -> Splice {
  claim result.span.end <= before.size
  claim before[..result.span.start] + result.text + before[result.span.end..] == after

  // If the selection was replaced and the caret is after the new text, that's the edit it finds.
  claim every splice: Splice {
    if is_made(splice, before, after, caret) and selected == splice.span { result == splice }
  }

  // So it is for text that's only added or only deleted, with nothing selected.
  claim every splice: Splice {
    if is_made(splice, before, after, caret)
        and (selected?.size() else 0) == 0
        and (splice.span.size() == 0 or splice.text.is_empty()) {
      result == splice
    }
  }

  least = difference(before, after, caret)
  start = match selected {
    some(span)
      if span.lies_in(before) and span.start <= least.span.start and span.end == least.span.end =>
        span.start
    _ if is_short(least) => least.span.start
    _ => prose.sentence_in_line_at(before, least.span.start).start
  }

  Splice { span: Span { ..least.span, start }, text: after[start..least.new_span().end] }
}

spec fn is_made(splice: Splice, before: Str, after: Str, caret: Int) -> Bool {
  splice.span.lies_in(before)
    and after == before[..splice.span.start] + splice.text + before[splice.span.end..]
    and caret == splice.span.start + splice.text.size
}

fn is_short(splice: Splice) -> Bool { min(splice.span.size(), splice.text.size) < min_passage_size }

fn difference(before: Str, after: Str, caret: Int) -> Splice {
  claim before[..result.span.start] + result.text + before[result.span.end..] == after
  claim every splice: Splice {
    if is_made(splice, before, after, caret) {
      splice.span.start <= result.span.start and splice.span.end == result.span.end
    }
  }

  tail = before.common_suffix(after.slice(caret, after.size) else after).size
  (old_rest, new_rest) = (before[..before.size - tail], after[..after.size - tail])
  head = old_rest.common_prefix(new_rest).size
  Splice { span: Span { start: head, end: old_rest.size }, text: new_rest[head..] }
}

// Comparing words can't follow a move, so what has moved is taken out of both texts meanwhile.
fn around_moves(story: Story, splice: Splice, moved: [Match]) -> Story {
  var edited = copy story, rest = splice
  for it in reverse moved.sorted_by(it => it.before.start) {
    edited.apply(Splice { span: it.before, text: "" })
    rest.span = Span { ..rest.span, end: rest.span.end - it.before.size() }
  }

  for it in reverse moved {
    at = it.after.start - splice.span.start
    rest.text = rest.text[..at] + rest.text[at + it.after.size()..]
  }

  // A link that has lost all of its words mustn't pass to new text in their place.
  if not moved.is_empty() { drop_strays(edit edited, rest.span, []) }
  edited = replaced(edited, without_same_start(edited.text, rest))
  for it in moved {
    place = Span { start: it.after.start, end: it.after.start }
    edited.apply(Splice { span: place, text: it.before.of(story.text) })
  }

  edited
}

fn without_same_start(text: Str, splice: Splice) -> Splice {
  head = splice.span.of(text).common_prefix(splice.text).size
  Splice {
    span: Span { ..splice.span, start: splice.span.start + head },
    text: splice.text[head..],
  }
}

fn replaced(story: Story, splice: Splice) -> Story {
  if as_revision(story, splice) is some(revised) { return revised }

  var edited = story
  for link in story.links {
    if swallows(splice.span, link.span) { edited.unlink(link.span, link.subject) }
  }

  edited.apply(splice)
  edited
}

// Without this, a story that's typed over would be linked to everyone who was in the old one.
fn swallows(replaced: Span, passage: Span) -> Bool {
  replaced.start <= passage.start and passage.end <= replaced.end and replaced != passage
}

// If an edited draft is pasted over the old one, links follow the words that the two have in
// common.
fn as_revision(story: Story, splice: Splice) -> Story? {
  if is_short(splice) { return none }
  segments = diff.words(splice.span.of(story.text), splice.text)
  kept = segments.sum(it => if it.kind == :same { it.text.size } else { 0 })
  if kept * 2 < min(splice.span.size(), splice.text.size) { return none }
  word_by_word(story, splice.span.start, segments)
}

fn word_by_word(story: Story, from: Size, segments: [diff.Segment]) -> Story {
  var revised = story, start = from, end = from
  for segment in segments {
    if segment.kind == :removed {
      end += segment.text.size
      continue
    }

    added = if segment.kind == :added { segment.text } else { "" }
    if start < end or not added.is_empty() {
      revised.apply(Splice { span: Span { start, end }, text: added })
    }

    start += segment.text.size
    end = start
  }

  revised.apply(Splice { span: Span { start, end }, text: "" })
  revised
}

// Comparing a whole draft can take a sentence's words for like ones that were cut or added beside
// it. It then gets the links that it would have if nothing else had changed.
fn follow_alone(edit story: Story, original: Story, change: Edit) {
  claim story.text == old story.text

  if not change.is_beside_cut and change.words_left.all(it => is_kept(story, original, it)) {
    return
  }

  (after, links) = (change.sentence.after, links_alone(original, story.text, change.sentence))
  if story.has_links(after, links) { return }
  story.relink(after, links)  // allow(slow-guard): it only checks one sentence's links.
  for at in [after.start, after.end] { story.join_links(at) }
}

// A moved sentence has none of the links of the text in whose place it stands.
fn follow_moved(edit story: Story, original: Story, sentence: Match) {
  claim story.text == old story.text

  text = copy story.text
  links = links_alone(original, text, sentence)

  // allow(slow-guard): it only checks one sentence's links.
  story.relink(prose.with_blanks(text, sentence.after), links)
  someone_else.unmark_new_words_in(edit story, original, sentence)
}

// The links that an edited sentence would have if nothing else had changed. `text` is the new one.
fn links_alone(original: Story, text: Str, sentence: Match) -> List<Link> {
  (before, after) = (sentence.before, sentence.after)
  segments = diff.words(before.of(original.text), after.of(text))
  alone = word_by_word(original, before.start, segments)
  alone.links_in(Span { ..before, end: before.start + after.size() }, after.start)
}

// The link that new paragraphs took also covers the blanks round whatever has moved in beside
// them, so that's unlinked too, until it gets its own links back.
fn unlink_new(edit story: Story, paragraphs: Span, moved: [Match]) {
  claim story.text == old story.text

  text = copy story.text
  var span = prose.with_blanks(text, paragraphs)
  for it in moved + moved.reversed() {
    if it.after.start == span.end or it.after.end == span.start {
      (start, end) = (min(span.start, it.after.start), max(span.end, it.after.end))
      span = prose.with_blanks(text, Span { start, end })
    }
  }

  story.relink(span, [])
}

// Links that are right already are left whole. Others go from the blanks on each side too, or
// they'd spread to what's typed at the sentence's edge.
fn keep_links(edit story: Story, original: Story, kept: [Match]) {
  claim story.text == old story.text

  text = copy story.text
  for it in kept {
    if is_kept(story, original, it) { continue }

    // allow(slow-guard): it only checks one sentence's links.
    story.relink(prose.with_blanks(text, it.after), original.links_in(it.before, it.after.start))
  }
}

fn is_kept(story: Story, original: Story, it: Match) -> Bool {
  story.has_links(it.after, original.links_in(it.before, it.after.start))
}

// Drops the links in or beside a place that have been left on only punctuation or spaces.
fn drop_strays(edit story: Story, place: Span, kept: [Match]) {
  claim story.text == old story.text
  claim every at in 0..story.text.size {
    every subject: Subject {
      if words.is_plain_letter(story.text[at]) {
        story.is_about(at, subject) == (old story).is_about(at, subject)
      }
    }
  }

  text = copy story.text
  story.drop_links(
    link => link.span.start <= place.end
      and place.start <= link.span.end
      and not words.has_any(link.span.of(text))
      and not kept.any(it => it.after.overlaps(link.span))
  )
}

fn clip(story: Story, cut: Span) -> Clipping {
  claim result.passage.text == story.text[cut.start..cut.end]
  claim has_links_of(story, result.passage, Span { start: 0, end: cut.size() }, cut.start)

  var passage = Story(cut.of(story.text))
  if cut.size() > 0 {
    passage.relink(Span { start: 0, end: cut.size() }, story.links_in(cut, 0))
  }

  Clipping { passage, sentences: prose.whole_sentences(story.text, cut) }
}

fn restore(edit story: Story, passage: Story, start: Size) {
  claim story.text == old story.text
  claim has_sources_of(story, passage, start)
  claim is_same_outside(story, old story, start, start + passage.text.size)

  for link in passage.links { story.link(link.span.shifted(start), link.subject) }
}

// A neighbor's link goes from the blanks that were pasted too, or it would carry the next pronoun.
fn restore_sentences(edit story: Story, pasted: Clipping, start: Size) {
  claim story.text == old story.text
  claim every sentence in pasted.linked_sentences() {
    has_links_of(story, pasted.passage, sentence, start)
  }

  claim if has_sources_of(old story, pasted.passage, start) {
    has_sources_of(story, pasted.passage, start)
  }

  claim is_same_outside(story, old story, start, start + pasted.passage.text.size)

  for sentence in pasted.linked_sentences() {
    span = prose.with_blanks(pasted.passage.text, sentence)
    links = pasted.passage.links_in(span, start + span.start)
    story.relink(span.shifted(start), links)
  }
}

spec fn is_same_outside(story: Story, other: Story, start: Int, end: Int) -> Bool {
  every at: Int {
    every subject: Subject {
      start <= at < end or story.is_about(at, subject) == other.is_about(at, subject)
    }
  }
}
