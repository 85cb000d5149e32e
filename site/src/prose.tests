fn sentence_with(text: Str, part: Str) -> Text {
  sentence_at(text, text.find_bytes(part) else panic("no such part")).of(text)
}

test "sentences end at a stop, but not at a title or before a quotation's speaker" {
  text = "Dr. Hale left.  “Why?” she asked. “No.” It was 3.5 hours. \nNext one"
  expect sentence_with(text, "Hale") == "Dr. Hale left."
  expect sentence_with(text, "  “") == "Dr. Hale left."
  expect sentence_with(text, "she") == "“Why?” she asked."
  expect sentence_with(text, "No") == "“No.”"
  expect sentence_with(text, "\n") == "It was 3.5 hours."
  expect sentence_at(text, text.size).of(text) == "Next one"
}

test "a stop ends a sentence before a tab, a no-break space or a thin one, but not before U+3000" {
  expect sentence_with("It began.{each("\t", "\u{a0}", "\u{2009}")}So it was.", "It") == "It began."
  text = "It began.{each("\u{3000}", "\u{1680}")}So it was."
  expect sentence_with(text, "It") == text
}

test "every place in a text has a sentence" (pieces: List<Text>) {
  text = pieces.join(". ")
  for at in 0..=text.size {
    if text.is_boundary(at) { expect sentence_at(text, at).lies_in(text) }
  }
}

test "a text is divided into lines, sentences or pieces, without their blanks" {
  text = " Dr. Hale left the U.S. “Why?” she asked. \n\nNo.  Never. "
  whole = Span { start: 0, end: text.size }
  expect Unit.all.map(unit => divide(text, whole, unit).map(it => it.of(text)).join("|")) == [
    "Dr. Hale left the U.S. “Why?” she asked.|No.  Never.",
    "Dr. Hale left the U.S. “Why?” she asked.|No.|Never.",
    "Dr. Hale left the U.S.|“Why?” she asked.|No.  Never.",
  ]
}

test "a paragraph has all the lines between two blank ones" {
  text = "One\n \u{200b}\nTwo\nThree\n\nFour"
  at = text.find_bytes("Three") else panic("no such part")
  expect line_at(text, at).of(text) == "Three" and paragraph_at(text, at).of(text) == "Two\nThree"
}

test "a sentence can be wrapped after a stop, though its line doesn't lack one" {
  text = each("It ended.\nin time", "It ended on Jan.\n5")
  at = text.find('\n') else panic("there's no line break")
  expect wrap_at(text, at) is not none and not line_lacks_stop(text, at)
}

test "a piece and a sentence have their own closing marks" {
  text = "It ended.{each("[1]", "'", "†")} So it did."
  expect size_to_first_end(text, ends_sentence) < text.size and first_piece_size(text) == text.size
}
