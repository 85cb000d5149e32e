import ./drawn_links { Linking, Passage, story_of }
import ./helpers { about_a, hospital, in_hospital, linked, source_a }
import ./story { Splice }

fn addition(at: Size, text: Str) -> Splice { Splice { span: Span { start: at, end: at }, text } }

fn after(book: Notebook, typed: Splice) -> Notebook {
  var edited = book, clipping = Clipping {}
  edited.write(book.story.spliced(typed).text, typed.span, typed.new_span().end, edit clipping)
  edited
}

// Whether the proof about counts covers this for Source A.
spec fn only_adds(book: Notebook, typed: Splice) -> Bool {
  typing.is_addition(book.story, typed)
    and clues.leaves_details_whole(book.story, typed, after(book, typed).story.text, hospital(), 0)
}

test "a word that's typed in a source's passage is counted" {
  book = in_hospital([], about_a("A manager spoke."))
  typed = addition(2, "female ")
  expect book.count(0) == 7 and after(book, typed).count(0) == 2
  claim only_adds(book, typed)
}

test "text that changes a detail isn't only added, and can raise the count" {
  book = in_hospital([], about_a("A female manager."))
  typed = addition(9, "assistant ")
  expect book.count(0) == 2 and after(book, typed).count(0) == 3
  claim not only_adds(book, typed)
}

test "so can text that parts a pronoun from the source who comes later in its sentence" {
  book = in_hospital([], linked("As she left, a manager spoke.", [("a manager", source_a)]))
  typed = addition(12, "\n\n")
  expect book.count(0) == 2 and after(book, typed).count(0) == 7
  claim not only_adds(book, typed)
}

table Sentence | text: Str {
  manager      | "A manager spoke. "
  nurse        | "“Nurses knew.” "
  spring       | "That was last spring.\n\n"
  she          | "She left. "
  before_name  | "As she left, the administrator spoke. "
  he           | "They took his badge.\n"
}

data Line { sentence: Sentence, linking: Linking, is_only_its_end_linked: Bool }
type Lines = List<Line> where it.size <= 6

fn Line.passages(self) -> List<Passage> {
  text = @sentence.text.trim()
  start = if @is_only_its_end_linked { text.find_last(' ') else 0 } else { 0 }
  [
    Passage { text: text[..start] },
    Passage { text: text[start..], linking: @linking, gap: @sentence.text[text.size..] },
  ]
}

// The proof has a condition, and this shows that ordinary writing meets it.
test "a sentence that's added before or after any other changes no detail, and raises no count" (
  lines: Lines,
  place: u8,
  added: Sentence,
) {
  set_time_limit(120s)
  book = in_hospital([], story_of(lines.flat_map(it => it.passages())))
  starts = List.filled_by(lines.size + 1, i => lines[..i].sum(it => it.sentence.text.size))
  typed = addition(starts[place % starts.size], added.text)
  claim only_adds(book, typed)
  for source in [0, 1] {
    expect after(book, typed).count(source) <= book.count(source)
  }
}
