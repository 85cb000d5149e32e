// Traces the links of replaced text into the text that takes its place, as when a revised draft is
// pasted over a story. The passes go from the weakest evidence to the strongest, and each overrules
// those before it.
import ./alignment { Match }
import ./drafts { Comparison }
import ./glyphs
import ./prose
import ./revision { Edit, Revision }
import ./someone_else
import ./spelling
import ./standing_text
import ./story { Span, Splice, Story, Subject }
import ./word_diff
import ./words

// An edit is compared in two ways. Only selected text can be lifted out and put back as a move, so
// `selection` compares just that, in pieces as small as could have moved. But only a whole sentence
// or line can show that it was lightly edited or is new, so `lines` takes in the rest of them.
pub type Tracing {
  pub readonly original: read Story,
  pub readonly splice: read Splice,
  pub readonly text: Str,  // The whole story's, afterward.
  selection: Comparison,
  lines: Revision,
  replaces_mark: Bool,
}
  claim is_result_of(@original, @splice, @text)

pub spec fn is_result_of(original: Story, splice: Splice, text: Str) -> Bool {
  splice.span.end <= original.text.size
    and text == original.text[..splice.span.start] + splice.text + original.text[splice.span.end..]
}

pub fn Tracing.new(original: Story, splice: Splice, text: Str) -> Tracing {
  proved require is_result_of(original, splice, text)
  claim result.original == original and result.splice == splice and result.text == text

  Tracing {
    original,
    splice,
    text,
    selection: drafts.compare(original.text, splice.span, text, splice.new_span()),
    lines: revision.of(original.text, splice, text),
    replaces_mark: someone_else.is_replaced(original, splice.span),
  }
}

// Drafts are compared as they look, or a word that has gained a soft hyphen would be a new word.
pub fn traced_as_seen(story: Story, splice: Splice, text: Str) -> Story {
  proved require is_result_of(story, splice, text)
  claim result.text == text
  claim standing_text.keeps_words_linked(story, splice, result)

  is_plain = glyphs.is_as_seen(splice.span.of(story.text)) and glyphs.is_as_seen(splice.text)
  if is_plain or not revision.is_paste_over_text(splice) { return traced(story, splice, text) }

  seen = spelling.as_seen(story)
  start = glyphs.as_seen(story.text[..splice.span.start]).size
  end = glyphs.as_seen(story.text[..splice.span.end]).size
  change = Splice { span: Span { start, end }, text: glyphs.as_seen(splice.text) }
  seen_text = seen.text[..start] + change.text + seen.text[end..]
  var edited = spelling.as_entered(traced(seen, change, seen_text), text)
  standing_text.keep_links(edit edited, story, splice)
  edited
}

fn traced(story: Story, splice: Splice, text: Str) -> Story {
  proved require is_result_of(story, splice, text)
  claim result.text == text
  claim standing_text.keeps_words_linked(story, splice, result)

  tracing = Tracing(story, splice, text)
  var edited = tracing.guess()
  tracing.settle(edit edited)
  edited
}

// Makes the edit, and links the text that has changed by what it's like.
pub fn Tracing.guess(self) -> Story {
  claim result.text == @text

  var story = @compared_as_a_whole()
  if story.text != @text { panic("putting the moved sentences back gives the new text") }

  // To compare one sentence with its old self is surer than to compare whole drafts.
  for it in @lines.edited { @follow_alone(edit story, it) }

  // Both of those spread "Someone else" to new words, whose details it would hide.
  if @replaces_mark {
    someone_else.unmark_new_words(edit story, @original, @splice.span, @selection)
  }

  // That sees only the selection, so it can take an edited sentence's old words for new ones.
  @carry_links(edit story, @lines.edited.flat_map(it => it.words_left))

  // An added line has taken its neighbor's link by now.
  for span in @lines.added_lines { @unlink_added(edit story, span) }

  // A line that was both edited and moved looks added, so it gets its links back after that.
  for it in @lines.edited_and_moved { @follow_moved(edit story, it) }
  story
}

// Overrules a guess wherever the text hasn't changed, since its links are then known.
pub fn Tracing.settle(self, edit story: Story) {
  proved require story.text == @text
  claim story.text == old story.text
  claim standing_text.keeps_words_linked(@original, @splice, story)

  @carry_links(edit story, @lines.kept + @selection.kept)

  // That can take a sentence which wasn't selected for a copy of it that was.
  standing_text.keep_links(edit story, @original, @splice)

  // Any pass can leave a link on only punctuation, so this comes last.
  if @replaces_mark or (@splice.span.size() > 0 and words.has_any(@splice.text)) {
    drop_strays(edit story, @splice.new_span(), @selection.kept)
  }
}

// Comparing words can't follow a move, so what has moved is taken out of both texts meanwhile.
fn Tracing.compared_as_a_whole(self) -> Story {
  moved = @selection.moved
  var edited = copy @original, rest = copy @splice
  for it in reverse moved.sorted_by(it => it.before.start) {
    edited.apply(Splice { span: it.before, text: "" })
    rest.span = Span { ..rest.span, end: rest.span.end - it.before.size() }
  }

  for it in reverse moved {
    at = it.after.start - @splice.span.start
    rest.text = rest.text[..at] + rest.text[at + it.after.size()..]
  }

  // A link that has lost all of its words mustn't pass to new text in their place.
  if not moved.is_empty() { drop_strays(edit edited, rest.span, []) }
  edited = word_diff.replaced(edited, rest)
  for it in moved {
    place = Span { start: it.after.start, end: it.after.start }
    edited.apply(Splice { span: place, text: it.before.of(@original.text) })
  }

  edited
}

// Comparing a whole draft can take a sentence's words for like ones that were cut or added beside
// it. It then gets the links that it would have if nothing else had changed.
fn Tracing.follow_alone(self, edit story: Story, change: Edit) {
  claim story.text == old story.text

  if not change.is_beside_cut and change.words_left.all(it => @has_old_links(story, it)) { return }

  (after, links) = (change.sentence.after, word_diff.links_alone(@original, @text, change.sentence))
  if story.has_links(after, links) { return }
  story.relink(after, links)  // allow(slow-guard): it only checks one sentence's links.
  for at in [after.start, after.end] { story.join_links(at) }
}

// The link that added lines took also covers the blanks round whatever has moved in beside them, so
// that's unlinked too, until `settle` gives it its own links back.
fn Tracing.unlink_added(self, edit story: Story, lines: Span) {
  claim story.text == old story.text

  var span = prose.with_blanks(@text, lines)
  for it in @selection.moved + @selection.moved.reversed() {
    if it.after.start == span.end or it.after.end == span.start {
      (start, end) = (min(span.start, it.after.start), max(span.end, it.after.end))
      span = prose.with_blanks(@text, Span { start, end })
    }
  }

  story.relink(span, [])
}

// A moved sentence has none of the links of the text in whose place it stands.
fn Tracing.follow_moved(self, edit story: Story, sentence: Match) {
  claim story.text == old story.text

  links = word_diff.links_alone(@original, @text, sentence)

  // allow(slow-guard): it only checks one sentence's links.
  story.relink(prose.with_blanks(@text, sentence.after), links)
  someone_else.unmark_new_words_in(edit story, @original, sentence)
}

// Gives each match the links that it had. Those that are right already are left whole. Others go
// from the blanks on each side too, or they'd spread to what's typed at the sentence's edge.
fn Tracing.carry_links(self, edit story: Story, matches: [Match]) {
  claim story.text == old story.text

  for it in matches {
    if @has_old_links(story, it) { continue }

    // allow(slow-guard): it only checks one sentence's links.
    story.relink(prose.with_blanks(@text, it.after), @original.links_in(it.before, it.after.start))
  }
}

fn Tracing.has_old_links(self, story: Story, it: Match) -> Bool {
  story.has_links(it.after, @original.links_in(it.before, it.after.start))
}

// Drops the links in or beside a place that have been left on only punctuation or spaces.
fn drop_strays(edit story: Story, place: Span, kept: [Match]) {
  claim story.text == old story.text
  claim every at in 0..story.text.size {
    every subject: Subject {
      if words.is_plain_letter(story.text[at]) {
        story.is_about(at, subject) == (old story).is_about(at, subject)
      }
    }
  }

  text = copy story.text
  story.drop_links(
    link => link.span.start <= place.end
      and place.start <= link.span.end
      and not words.has_any(link.span.of(text))
      and not kept.any(it => it.after.overlaps(link.span))
  )
}
