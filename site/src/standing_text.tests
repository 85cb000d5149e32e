import ./drawn_links { Linking, Passage, story_of, text_of }
import ./helpers { linked, passages, source_a, source_b, span_of, subjects }
import ./pasting_helpers { pasted }
import ./words

test "pasting over one copy of a sentence leaves the other copy's link alone" {
  var story = linked("She left. She left.", [("She left.", :someone_else)])
  story.link(Span { start: 10, end: 19 }, source_a)
  edited = pasted(story, span_of(story.text, "She left. "), "Nobody knew why. ")
  expect edited.is_all_about(span_of(edited.text, "She left."), source_a)
  expect passages(edited, :someone_else).is_empty()
}

test "words that weren't selected go with the sentence that a paste makes of them" {
  story =
    linked("A nurse left. A cook left.", [("A nurse left.", source_a), ("A cook left.", source_b)])
  edited = pasted(story, span_of(story.text, "A nurse left. A cook"), "A cook left. A nurse")
  expect passages(edited, source_a) == ["A nurse left."]
  expect passages(edited, source_b) == ["A cook left."]
}

// They're few, and some are alike, so that an edit often cuts or adds a copy of its neighbor.
table Sentence | text: Str {
  left         | "She left."
  left_early   | "She left early."
  manager      | "A manager spoke."
  quoted       | "“Café,” he said."
  other        | "Nobody knew why."
}

data Line { sentence: Sentence, linking: Linking, ends_paragraph: Bool }
type Lines = List<Line> where it.size <= 3

fn Line.passage(self) -> Passage {
  Passage {
    text: @sentence.text,
    linking: @linking,
    gap: if @ends_paragraph { "\n\n" } else { " " },
  }
}

fn written(lines: [Line]) -> Text { text_of(lines.map(it => it.passage())) }

test "whatever is pasted over some sentences, the others' words keep exactly their links" (
  head: Lines,
  selected: Lines,
  tail: Lines,
  draft: Lines,
) {
  story = story_of((head + selected + tail).map(it => it.passage()))
  span = Span { start: written(head).size, end: written(head + selected).size }
  edited = pasted(story, span, written(draft))
  for word in words.split(written(head)) {
    expect subjects(edited, word.span) == subjects(story, word.span)
  }

  for word in words.split(written(tail)) {
    expect subjects(edited, word.span.shifted(written(head + draft).size))
      == subjects(story, word.span.shifted(span.end))
  }
}
