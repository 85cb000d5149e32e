// A text field only reports its whole new text. This finds the edit that made it.
import ./prose
import ./story { Span, Splice }

// Shorter text than this is typed and not moved, so a match with other text would be chance.
pub const min_passage_size = 8

// All that was replaced, even if the new text begins as the old did. Some edits don't replace the
// selection, such as the browser's own Undo, and a long one is taken to begin with a sentence.
pub fn find(before: Str, after: Str, selected: Span?, caret: Int) -> Splice {
  claim result.span.end <= before.size
  claim before[..result.span.start] + result.text + before[result.span.end..] == after

  // If the selection was replaced and the caret is after the new text, that's the edit it finds.
  claim every splice: Splice {
    if is_made(splice, before, after, caret) and selected == splice.span { result == splice }
  }

  // So it is for text that's only added or only deleted, with nothing selected.
  claim every splice: Splice {
    if is_made(splice, before, after, caret)
        and (selected?.size() else 0) == 0
        and (splice.span.size() == 0 or splice.text.is_empty()) {
      result == splice
    }
  }

  least = difference(before, after, caret)
  start = match selected {
    some(span)
      if span.lies_in(before) and span.start <= least.span.start and span.end == least.span.end =>
        span.start
    _ if is_short(least) => least.span.start
    _ => prose.sentence_in_line_at(before, least.span.start).start
  }

  Splice { span: Span { ..least.span, start }, text: after[start..least.new_span().end] }
}

spec fn is_made(splice: Splice, before: Str, after: Str, caret: Int) -> Bool {
  splice.span.lies_in(before)
    and after == before[..splice.span.start] + splice.text + before[splice.span.end..]
    and caret == splice.span.start + splice.text.size
}

// Whether either the old text or the new is too short to be a passage.
pub fn is_short(splice: Splice) -> Bool {
  min(splice.span.size(), splice.text.size) < min_passage_size
}

fn difference(before: Str, after: Str, caret: Int) -> Splice {
  claim before[..result.span.start] + result.text + before[result.span.end..] == after
  claim every splice: Splice {
    if is_made(splice, before, after, caret) {
      splice.span.start <= result.span.start and splice.span.end == result.span.end
    }
  }

  tail = before.common_suffix(after.slice(caret, after.size) else after).size
  (old_rest, new_rest) = (before[..before.size - tail], after[..after.size - tail])
  head = old_rest.common_prefix(new_rest).size
  Splice { span: Span { start: head, end: old_rest.size }, text: new_rest[head..] }
}
