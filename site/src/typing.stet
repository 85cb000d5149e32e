// Makes a story's links follow an edit.
import diff
import ./alignment { Match }
import ./clipping { Clipping, has_links_of, has_sources_of }
import ./drafts
import ./glyphs
import ./prose
import ./revision { Edit }
import ./someone_else
import ./spelling
import ./splices
import ./standing_text
import ./story { Link, Span, Splice, Story, Subject, place_after }
import ./words

// `selected` is what was selected before the edit. The caret settles where an edit was made when
// the text alone can't, as with a doubled letter.
pub fn follow(
  story: Story,
  text: Str,
  selected: Span?,
  caret: Int,
  edit clipping: Clipping,
) -> Story {
  spec change = splices.find(story.text, text, selected, caret)
  spec cut = (old clipping).pasted_as(change.text)
  claim result.text == text
  claim standing_text.keeps_words_linked(story, change, result)

  // Text that's only added changes no link on the rest, and joins the passages as `Story.apply`
  // says. If it's what was last cut, it gets its sources back.
  claim if is_addition(story, change) {
    keeps_all_links(story, change, result)
      and if cut is some(it) {
        has_sources_of(result, it.passage, change.span.start)
      } else {
        result == story.spliced(change)
      }
  }

  // Wherever a whole sentence that has links lands, it has exactly those.
  claim if cut is some(it) {
    every sentence in it.linked_sentences() {
      has_links_of(result, it.passage, sentence, change.span.start)
    }
  }

  claim if change.text.is_empty()
      and (change.span.size() >= 8 or Clipping.of(story, change.span).is_worth_following()) {
    clipping == Clipping.of(story, change.span)
  } else {
    clipping == old clipping
  }

  splice = splices.find(story.text, text, selected, caret)
  pasted = clipping.pasted_as(splice.text)
  if is_addition(story, splice) { return with_addition(story, splice, pasted) }

  var edited = traced_as_seen(story, splice, text, pasted)
  if pasted is some(it) { it.restore_sentences(edit edited, splice.span.start) }
  if splice.text.is_empty() {
    removed = Clipping.of(story, splice.span)
    if removed.is_worth_following() { clipping = removed }
  }

  edited
}

// Whether an edit replaces nothing, and isn't inside a passage about someone else.
pub fn is_addition(story: Story, splice: Splice) -> Bool {
  splice.span.size() == 0
    and not story.links.any(it => it.subject == :someone_else and it.span.overlaps(splice.span))
}

spec fn keeps_all_links(story: Story, addition: Splice, edited: Story) -> Bool {
  every at in 0..story.text.size {
    every subject: Subject {
      edited.is_about(place_after(at, addition), subject) == story.is_about(at, subject)
    }
  }
}

fn with_addition(story: Story, splice: Splice, pasted: Clipping?) -> Story {
  var edited = story.spliced(splice)
  cut = pasted else return edited
  cut.restore_links(edit edited, splice.span.start)
  cut.restore_sentences(edit edited, splice.span.start)
  edited
}

// Drafts are compared as they look, or a word that has gained a soft hyphen would be a new word.
fn traced_as_seen(story: Story, splice: Splice, text: Str, pasted: Clipping?) -> Story {
  proved require splice.span.end <= story.text.size
  proved require text
    == story.text[..splice.span.start] + splice.text + story.text[splice.span.end..]
  claim result.text == text
  claim standing_text.keeps_words_linked(story, splice, result)

  is_plain = glyphs.is_as_seen(splice.span.of(story.text)) and glyphs.is_as_seen(splice.text)
  if is_plain or not revision.is_paste_over_text(splice) or pasted is not none {
    return traced(story, splice, text, pasted)
  }

  seen = spelling.as_seen(story)
  start = glyphs.as_seen(story.text[..splice.span.start]).size
  end = glyphs.as_seen(story.text[..splice.span.end]).size
  change = Splice { span: Span { start, end }, text: glyphs.as_seen(splice.text) }
  seen_text = seen.text[..start] + change.text + seen.text[end..]
  var edited = spelling.as_entered(traced(seen, change, seen_text, none), text)
  standing_text.keep_links(edit edited, story, splice)
  edited
}

// Traces the replaced text's links into the new text. `text` is the whole story's, afterward.
fn traced(story: Story, splice: Splice, text: Str, pasted: Clipping?) -> Story {
  proved require splice.span.end <= story.text.size
  proved require text
    == story.text[..splice.span.start] + splice.text + story.text[splice.span.end..]
  claim result.text == text
  claim standing_text.keeps_words_linked(story, splice, result)

  selection = drafts.compare(story.text, splice.span, text, splice.new_span())
  lines = revision.of(story.text, splice, text)
  var edited = around_moves(story, splice, selection.moved)
  if edited.text != text { panic("putting the moved sentences back gives the new text") }

  // Each step from here on overrules those before it.
  for it in lines.edited { follow_alone(edit edited, story, it) }
  replaces_mark = someone_else.is_replaced(story, splice.span)
  if replaces_mark {
    someone_else.unmark_new_words(edit edited, story, splice.span, selection)
  }

  carry_links(edit edited, story, lines.edited.flat_map(it => it.words_left))
  for span in lines.added_lines { unlink_new(edit edited, span, selection.moved) }
  for it in lines.edited_and_moved { follow_moved(edit edited, story, it) }
  if pasted is some(it) { it.restore_links(edit edited, splice.span.start) }
  carry_links(edit edited, story, lines.kept + selection.kept)
  standing_text.keep_links(edit edited, story, splice)

  if replaces_mark or (splice.span.size() > 0 and words.has_any(splice.text)) {
    drop_strays(edit edited, splice.new_span(), selection.kept)
  }

  edited
}

// Comparing words can't follow a move, so what has moved is taken out of both texts meanwhile.
fn around_moves(story: Story, splice: Splice, moved: [Match]) -> Story {
  var edited = copy story, rest = splice
  for it in reverse moved.sorted_by(it => it.before.start) {
    edited.apply(Splice { span: it.before, text: "" })
    rest.span = Span { ..rest.span, end: rest.span.end - it.before.size() }
  }

  for it in reverse moved {
    at = it.after.start - splice.span.start
    rest.text = rest.text[..at] + rest.text[at + it.after.size()..]
  }

  // A link that has lost all of its words mustn't pass to new text in their place.
  if not moved.is_empty() { drop_strays(edit edited, rest.span, []) }
  edited = replaced(edited, without_same_start(edited.text, rest))
  for it in moved {
    place = Span { start: it.after.start, end: it.after.start }
    edited.apply(Splice { span: place, text: it.before.of(story.text) })
  }

  edited
}

fn without_same_start(text: Str, splice: Splice) -> Splice {
  head = splice.span.of(text).common_prefix(splice.text).size
  Splice {
    span: Span { ..splice.span, start: splice.span.start + head },
    text: splice.text[head..],
  }
}

fn replaced(story: Story, splice: Splice) -> Story {
  if by_shared_words(story, splice) is some(revised) { return revised }

  var edited = story
  for link in story.links {
    if swallows(splice.span, link.span) { edited.unlink(link.span, link.subject) }
  }

  edited.apply(splice)
  edited
}

// Without this, a story that's typed over would be linked to everyone who was in the old one.
fn swallows(replaced: Span, passage: Span) -> Bool {
  replaced.start <= passage.start and passage.end <= replaced.end and replaced != passage
}

// If an edited draft is pasted over the old one, links follow the words that the two have in
// common.
fn by_shared_words(story: Story, splice: Splice) -> Story? {
  if splices.is_short(splice) { return none }
  segments = diff.words(splice.span.of(story.text), splice.text)
  kept = segments.sum(it => if it.kind == :same { it.text.size } else { 0 })
  if kept * 2 < min(splice.span.size(), splice.text.size) { return none }
  word_by_word(story, splice.span.start, segments)
}

fn word_by_word(story: Story, from: Size, segments: [diff.Segment]) -> Story {
  var revised = story, start = from, end = from
  for segment in segments {
    if segment.kind == :removed {
      end += segment.text.size
      continue
    }

    added = if segment.kind == :added { segment.text } else { "" }
    if start < end or not added.is_empty() {
      revised.apply(Splice { span: Span { start, end }, text: added })
    }

    start += segment.text.size
    end = start
  }

  revised.apply(Splice { span: Span { start, end }, text: "" })
  revised
}

// Comparing a whole draft can take a sentence's words for like ones that were cut or added beside
// it. It then gets the links that it would have if nothing else had changed.
fn follow_alone(edit story: Story, original: Story, change: Edit) {
  claim story.text == old story.text

  if not change.is_beside_cut and change.words_left.all(it => is_kept(story, original, it)) {
    return
  }

  (after, links) = (change.sentence.after, links_alone(original, story.text, change.sentence))
  if story.has_links(after, links) { return }
  story.relink(after, links)  // allow(slow-guard): it only checks one sentence's links.
  for at in [after.start, after.end] { story.join_links(at) }
}

// A moved sentence has none of the links of the text in whose place it stands.
fn follow_moved(edit story: Story, original: Story, sentence: Match) {
  claim story.text == old story.text

  text = copy story.text
  links = links_alone(original, text, sentence)

  // allow(slow-guard): it only checks one sentence's links.
  story.relink(prose.with_blanks(text, sentence.after), links)
  someone_else.unmark_new_words_in(edit story, original, sentence)
}

// The links that an edited sentence would have if nothing else had changed. `text` is the new one.
fn links_alone(original: Story, text: Str, sentence: Match) -> List<Link> {
  (before, after) = (sentence.before, sentence.after)
  segments = diff.words(before.of(original.text), after.of(text))
  alone = word_by_word(original, before.start, segments)
  alone.links_in(Span { ..before, end: before.start + after.size() }, after.start)
}

// The link that new paragraphs took also covers the blanks round whatever has moved in beside
// them, so that's unlinked too, until it gets its own links back.
fn unlink_new(edit story: Story, paragraphs: Span, moved: [Match]) {
  claim story.text == old story.text

  text = copy story.text
  var span = prose.with_blanks(text, paragraphs)
  for it in moved + moved.reversed() {
    if it.after.start == span.end or it.after.end == span.start {
      (start, end) = (min(span.start, it.after.start), max(span.end, it.after.end))
      span = prose.with_blanks(text, Span { start, end })
    }
  }

  story.relink(span, [])
}

// Links that are right already are left whole. Others go from the blanks on each side too, or
// they'd spread to what's typed at the sentence's edge.
fn carry_links(edit story: Story, original: Story, kept: [Match]) {
  claim story.text == old story.text

  text = copy story.text
  for it in kept {
    if is_kept(story, original, it) { continue }

    // allow(slow-guard): it only checks one sentence's links.
    story.relink(prose.with_blanks(text, it.after), original.links_in(it.before, it.after.start))
  }
}

fn is_kept(story: Story, original: Story, it: Match) -> Bool {
  story.has_links(it.after, original.links_in(it.before, it.after.start))
}

// Drops the links in or beside a place that have been left on only punctuation or spaces.
fn drop_strays(edit story: Story, place: Span, kept: [Match]) {
  claim story.text == old story.text
  claim every at in 0..story.text.size {
    every subject: Subject {
      if words.is_plain_letter(story.text[at]) {
        story.is_about(at, subject) == (old story).is_about(at, subject)
      }
    }
  }

  text = copy story.text
  story.drop_links(
    link => link.span.start <= place.end
      and place.start <= link.span.end
      and not words.has_any(link.span.of(text))
      and not kept.any(it => it.after.overlaps(link.span))
  )
}
