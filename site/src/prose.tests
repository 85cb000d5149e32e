fn sentence_with(text: Str, part: Str) -> Text {
  sentence_at(text, text.find_bytes(part) else panic("no such part")).of(text)
}

test "sentences end at a stop, but not at a title or before a quotation's speaker" {
  text = "Dr. Hale left.  “Why?” she asked. “No.” It was 3.5 hours. \nNext one"
  expect sentence_with(text, "Hale") == "Dr. Hale left."
  expect sentence_with(text, "  “") == "Dr. Hale left."
  expect sentence_with(text, "she") == "“Why?” she asked."
  expect sentence_with(text, "No") == "“No.”"
  expect sentence_with(text, "\n") == "It was 3.5 hours."
  expect sentence_at(text, text.size).of(text) == "Next one"
}

test "every place in a text has a sentence" (pieces: List<Text>) {
  text = pieces.join(". ")
  for at in 0..=text.size {
    if text.is_boundary(at) { expect sentence_at(text, at).lies_in(text) }
  }
}

test "a text is divided into paragraphs, sentences or pieces, without their blanks" {
  text = " Dr. Hale left the U.S. “Why?” she asked. \n\nNo.  Never. "
  whole = Span { start: 0, end: text.size }
  expect Unit.all.map(unit => divide(text, whole, unit).map(it => it.of(text)).join("|")) == [
    "Dr. Hale left the U.S. “Why?” she asked.|No.  Never.",
    "Dr. Hale left the U.S. “Why?” she asked.|No.|Never.",
    "Dr. Hale left the U.S.|“Why?” she asked.|No.  Never.",
  ]
}

expect is_in_quotation("“I am", 3) and is_in_quotation("x \"I am", 4)
expect not is_in_quotation("\"I\" x", 4) and not is_in_quotation("“I\nx", 5)

const quotes: List<(Text, Text)> = [("“", "”"), ("\"", "\""), ("‘", "’"), ("'", "'")]

fn is_quoted(text: Str, part: Str) -> Bool {
  is_in_quotation(text, text.find_bytes(part) else panic("no such part"))
}

test "a quotation runs from its opening mark to its closing one, whatever is in it or before it" {
  (open, close) = each(quotes)
  lead = each("", "She said: ", "The 6\" pipe’s owners' aide said ", "Done.\n", "(")
  inside = each(
    "",
    "I’m sure it's ",
    "the workers’ and drivers' ",
    "a line\nand ",
    "the 6\" pipe and ",
    "“so” and ‘so’ and ",
    "\"so\" and 'so' and ",
  )
  text =
    "BEFORE {lead}{open}Well, {inside}WITHIN{each(",", ".", "", " bosses")}{close} she said AFTER."
  expect is_quoted(text, "WITHIN")
  expect not is_quoted(text, "BEFORE") and not is_quoted(text, "AFTER")
}

test "words are still quoted inside a second quotation" {
  ((open, close), (inner_open, inner_close)) = (each(quotes), each(quotes))
  expect is_quoted("{open}I’m {inner_open}the WITHIN{inner_close} here.{close}", "WITHIN")
}
