// Keeps an edit from changing the links on text that it hasn't touched. Comparing drafts can take
// such text for a copy of it that was replaced, and give it that copy's links.
import ./prose
import ./revision
import ./story { Span, Splice, Story, Subject, place_after }
import ./words

// The part of the old text that an edit touches. If a paste replaces part of a sentence, the rest
// goes with whichever sentence it now belongs to.
pub fn touched(before: Str, splice: Splice) -> Span {
  claim result.contains(splice.span)
  claim if splice.span.size() == 0 or splice.text.char_count() <= 1 { result == splice.span }

  // It never reaches into another line.
  claim every at in result.start..result.end { splice.span.has(at) or before[at] != '\n' }

  if not revision.is_paste_over_text(splice) { return splice.span }
  Span {
    start: sentence_around(before, splice.span.start).start,
    end: sentence_around(before, splice.span.end).end,
  }
}

// It's empty at a place between two sentences.
fn sentence_around(text: Str, at: Size) -> Span {
  sentence = prose.sentence_in_line_at(text, at)
  if sentence.start < at < sentence.end { sentence } else { Span { start: at, end: at } }
}

// Gives the text on each side of an edit the links that it had in the original. The blanks beside
// the edit are left as they are.
pub fn keep_links(edit story: Story, original: Story, splice: Splice) {
  proved require story.text.size == original.text.size - splice.span.size() + splice.text.size
  claim story.text == old story.text
  claim keeps_words_linked(original, splice, story)

  reach = prose.with_blanks(original.text, touched(original.text, splice))
  head = Span { start: 0, end: reach.start }
  tail = Span { start: reach.end, end: original.text.size }
  copy_links(edit story, original, head, 0)
  copy_links(edit story, original, tail, story.text.size - tail.size())
}

// Each letter and digit that the edit doesn't touch has exactly the links that it had.
pub spec fn keeps_words_linked(original: Story, splice: Splice, edited: Story) -> Bool {
  every at in 0..original.text.size {
    every subject: Subject {
      if words.is_plain_letter(original.text[at])
          and not splice.span.has(at)
          and not touched(original.text, splice).has(at) {
        edited.is_about(place_after(at, splice), subject) == original.is_about(at, subject)
      }
    }
  }
}

fn copy_links(edit story: Story, original: Story, from: Span, start: Size) {
  claim story.text == old story.text
  claim every at: Int {
    every subject: Subject {
      story.is_about(at, subject)
        == if start <= at < start + from.size() {
          original.is_about(at - start + from.start, subject)
        } else {
          (old story).is_about(at, subject)
        }
    }
  }

  to = Span { start, end: start + from.size() }
  links = original.links_in(from, start)
  if story.has_links(to, links) { return }
  story.relink(to, links)
  story.join_links(to.start)
  story.join_links(to.end)
}
