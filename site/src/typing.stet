// Makes a story's links follow an edit.
import ./clipping { Clipping, has_links_of, has_sources_of }
import ./splices
import ./standing_text
import ./story { Span, Splice, Story, Subject, place_after }
import ./tracing { Tracing, is_result_of, traced_as_seen }

// `selected` is what was selected before the edit. The caret settles where an edit was made when
// the text alone can't, as with a doubled letter.
pub fn follow(
  story: Story,
  text: Str,
  selected: Span?,
  caret: Int,
  edit clipping: Clipping,
) -> Story {
  spec change = splices.find(story.text, text, selected, caret)
  spec cut = (old clipping).pasted_as(change.text)
  claim result.text == text
  claim standing_text.keeps_words_linked(story, change, result)

  // Text that's only added changes no link on the rest, and joins the passages as `Story.apply`
  // says. If it's what was last cut, it gets its sources back.
  claim if is_addition(story, change) {
    keeps_all_links(story, change, result)
      and if cut is some(it) {
        has_sources_of(result, it.passage, change.span.start)
      } else {
        result == story.spliced(change)
      }
  }

  // Wherever a whole sentence that has links lands, it has exactly those.
  claim if cut is some(it) {
    every sentence in it.linked_sentences() {
      has_links_of(result, it.passage, sentence, change.span.start)
    }
  }

  claim if change.text.is_empty()
      and (change.span.size() >= 8 or Clipping.of(story, change.span).is_worth_following()) {
    clipping == Clipping.of(story, change.span)
  } else {
    clipping == old clipping
  }

  splice = splices.find(story.text, text, selected, caret)
  edited = if clipping.pasted_as(splice.text) is some(pasted) {
    with_cut_pasted(story, splice, text, pasted)
  } else if is_addition(story, splice) {
    story.spliced(splice)
  } else {
    traced_as_seen(story, splice, text)
  }

  if splice.text.is_empty() {
    removed = Clipping.of(story, splice.span)
    if removed.is_worth_following() { clipping = removed }
  }

  edited
}

// This is the one place where a cut's links come back. They outrank a guess at what it replaces,
// but part of a sentence gives way to the same words if they stood there already. A whole sentence
// gives way to nothing.
fn with_cut_pasted(story: Story, splice: Splice, text: Str, cut: Clipping) -> Story {
  proved require is_result_of(story, splice, text)

  tracing: Tracing? = if is_addition(story, splice) { none } else { Tracing(story, splice, text) }
  var edited = tracing?.guess() else story.spliced(splice)
  cut.restore_links(edit edited, splice.span.start)
  if tracing is some(it) { it.settle(edit edited) }
  cut.restore_sentences(edit edited, splice.span.start)
  edited
}

// Whether an edit replaces nothing, and isn't inside a passage about someone else.
pub fn is_addition(story: Story, splice: Splice) -> Bool {
  splice.span.size() == 0
    and not story.links.any(it => it.subject == :someone_else and it.span.overlaps(splice.span))
}

spec fn keeps_all_links(story: Story, addition: Splice, edited: Story) -> Bool {
  every at in 0..story.text.size {
    every subject: Subject {
      edited.is_about(place_after(at, addition), subject) == story.is_about(at, subject)
    }
  }
}
