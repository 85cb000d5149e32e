// Keeps the "Someone else" mark off new text, whose details it would hide.
import ./alignment { Match }
import ./drafts { Comparison }
import ./prose
import ./story { Span, Story }
import ./words

// Whether an edit takes in words of someone else's passage, and isn't just typing inside it.
pub fn is_replaced(story: Story, replaced: Span) -> Bool {
  marks = story.links.filter(link => link.subject == :someone_else and link.span.overlaps(replaced))
  not marks.is_empty() and not marks.any(link => is_typing_inside(story.text, replaced, link.span))
}

fn is_typing_inside(text: Str, replaced: Span, passage: Span) -> Bool {
  passage.start <= replaced.start
    and replaced.end <= passage.end
    and (words.has_any(text[passage.start..replaced.start])
      or words.has_any(text[replaced.end..passage.end]))
}

// The mark stays only on words that she gave it to. But in a longer draft, to edit a sentence
// that's all someone else's is the same as typing inside it.
pub fn unmark_new_words(edit story: Story, original: Story, replaced: Span, selection: Comparison) {
  claim story.text == old story.text

  text = copy story.text
  for span in selection.added { story.unlink(prose.with_blanks(text, span), :someone_else) }
  is_longer_draft = not is_all_marked(original, replaced)
  for it in selection.edited {
    if is_longer_draft and is_all_marked(original, it.before) { continue }
    unmark_new_words_in(edit story, original, it)
  }
}

pub fn unmark_new_words_in(edit story: Story, original: Story, sentence: Match) {
  claim story.text == old story.text

  marked = words.within(original.text, sentence.before)
    .filter(word => original.is_all_about(word.span, :someone_else))
  for word in words.within(story.text, sentence.after) {
    if not marked.any(other => other.lower == word.lower) { story.unlink(word.span, :someone_else) }
  }
}

fn is_all_marked(story: Story, span: Span) -> Bool {
  words.within(story.text, span).all(word => story.is_all_about(word.span, :someone_else))
}
