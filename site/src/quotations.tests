expect has("“I am", 3) and has("x \"I am", 4)
expect not has("\"I\" x", 4) and has("“I.\nx", 6)
expect not has("“I\n\nx", 6) and not has("“I\n \t\nx", 8)

const quotes: List<(Text, Text)> = [("“", "”"), ("\"", "\""), ("‘", "’"), ("'", "'")]

fn is_quoted(text: Str, part: Str) -> Bool {
  has(text, text.find_bytes(part) else panic("no such part"))
}

test "a quotation runs from its opening mark to its closing one, whatever is in it or before it" {
  (open, close) = each(quotes)
  lead = each("", "She said: ", "The 6\" pipe’s owners' aide said ", "Done.\n", "(")
  inside = each(
    "",
    "I’m sure it's ",
    "the workers’ and drivers' ",
    "a line\nand ",
    "the 6\" pipe and ",
    "“so” and ‘so’ and ",
    "\"so\" and 'so' and ",
  )
  ending = each(",", ".", "", " bosses")
  text = "BEFORE {lead}{open}Well, {inside}WITHIN{ending}{close} she said AFTER."
  expect is_quoted(text, "WITHIN") and not is_quoted(text, "BEFORE")

  // The mark in "bosses’ she" could be an apostrophe.
  expect is_quoted(text, "AFTER") == (ending == " bosses" and close is "’" | "'")
}

test "a quotation goes on past a line that ends a sentence, as far as a blank line" {
  (open, close) = each(quotes)
  text = "BEFORE {open}I left.\nSo WITHIN it was.\nYes.{close}\nAFTER.\n{open}Well.{close}"
  expect is_quoted(text, "WITHIN")
  expect not is_quoted(text, "BEFORE") and not is_quoted(text, "AFTER")
  expect is_quoted("{open}I left.\nWITHIN it.\n{open}Well.{close}", "WITHIN")
  unclosed = "{open}I left.\nWITHIN it.\n\nAFTER.{close}"
  expect is_quoted(unclosed, "WITHIN") and not is_quoted(unclosed, "AFTER")
}

test "a mark that could be read either way leaves the words in a quotation" {
  expect is_quoted(
    each(
      "‘It was the nurses’. WITHIN it was.\n\n‘So it was,’ she said.",
      "“I left.\n“Stop,” they said WITHIN.\n\n“So I did.”",
      "‘It was Ruiz’ ward WITHIN,’ she said.",
      "She said—”we were WITHIN.”",
      "She said,\"[we] were WITHIN.\"",
      "She said \" we were WITHIN \".",
    ),
    "WITHIN",
  )
}

test "what's inside a closed quotation, or only looks like a mark, quotes nothing after it" {
  expect not is_quoted(
    each(
      "She called them ‘lies’. AFTER that she left.",
      "She called it ‘the purge’.\nAFTER, the nurses’ station shut.",
      "“The ‘bosses’ knew in the '90s,” she said AFTER.",
      "‘I left.\n‘So did he,’ she said.\nAFTER, the nurses’ station shut.",
      "'[They]'d go,' she said AFTER.",
      "It was rock 'n' roll AFTER.",
    ),
    "AFTER",
  )
}

test "words are still quoted inside a second quotation" {
  ((open, close), (inner_open, inner_close)) = (each(quotes), each(quotes))
  expect is_quoted("{open}I’m {inner_open}the WITHIN{inner_close} here.{close}", "WITHIN")
}
