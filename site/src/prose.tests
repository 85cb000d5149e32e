fn sentence_with(text: Str, part: Str) -> Text {
  sentence_at(text, text.find_bytes(part) else panic("no such part")).of(text)
}

test "sentences end at a stop, but not at a title or before a quotation's speaker" {
  text = "Dr. Hale left.  “Why?” she asked. “No.” It was 3.5 hours. \nNext one"
  expect sentence_with(text, "Hale") == "Dr. Hale left."
  expect sentence_with(text, "  “") == "Dr. Hale left."
  expect sentence_with(text, "she") == "“Why?” she asked."
  expect sentence_with(text, "No") == "“No.”"
  expect sentence_with(text, "\n") == "It was 3.5 hours."
  expect sentence_at(text, text.size).of(text) == "Next one"
}

test "a stop ends a sentence before a tab, a no-break space or a thin one, but not before U+3000" {
  expect sentence_with("It began.{each("\t", "\u{a0}", "\u{2009}")}So it was.", "It") == "It began."
  text = "It began.{each("\u{3000}", "\u{1680}")}So it was."
  expect sentence_with(text, "It") == text
}

test "every place in a text has a sentence" (pieces: List<Text>) {
  text = pieces.join(". ")
  for at in 0..=text.size {
    if text.is_boundary(at) { expect sentence_at(text, at).lies_in(text) }
  }
}

test "a text is divided into paragraphs, sentences or pieces, without their blanks" {
  text = " Dr. Hale left the U.S. “Why?” she asked. \n\nNo.  Never. "
  whole = Span { start: 0, end: text.size }
  expect Unit.all.map(unit => divide(text, whole, unit).map(it => it.of(text)).join("|")) == [
    "Dr. Hale left the U.S. “Why?” she asked.|No.  Never.",
    "Dr. Hale left the U.S. “Why?” she asked.|No.|Never.",
    "Dr. Hale left the U.S.|“Why?” she asked.|No.  Never.",
  ]
}
