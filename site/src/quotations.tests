expect has("“I am", 3) and has("x \"I am", 4)
expect not has("\"I\" x", 4) and not has("“I.\nx", 6)
expect not has("“I\n\nx", 6)

const quotes: List<(Text, Text)> = [("“", "”"), ("\"", "\""), ("‘", "’"), ("'", "'")]

fn is_quoted(text: Str, part: Str) -> Bool {
  has(text, text.find_bytes(part) else panic("no such part"))
}

test "a quotation runs from its opening mark to its closing one, whatever is in it or before it" {
  (open, close) = each(quotes)
  lead = each("", "She said: ", "The 6\" pipe’s owners' aide said ", "Done.\n", "(")
  inside = each(
    "",
    "I’m sure it's ",
    "the workers’ and drivers' ",
    "a line\nand ",
    "the 6\" pipe and ",
    "“so” and ‘so’ and ",
    "\"so\" and 'so' and ",
  )
  text =
    "BEFORE {lead}{open}Well, {inside}WITHIN{each(",", ".", "", " bosses")}{close} she said AFTER."
  expect is_quoted(text, "WITHIN")
  expect not is_quoted(text, "BEFORE") and not is_quoted(text, "AFTER")
}

test "a double quotation goes on past a line that ends a sentence, if it closes before a blank line" {
  (open, close) = each(quotes[..2])
  text = "BEFORE {open}I left.\nSo WITHIN it was.\nYes.{close}\nAFTER.\n{open}Well.{close}"
  expect is_quoted(text, "WITHIN")
  expect not is_quoted(text, "BEFORE") and not is_quoted(text, "AFTER")
  expect not is_quoted("{open}I left.\nAFTER it.\n{open}Well.{close}", "AFTER")
  expect not is_quoted("{open}I left.\nAFTER it.\n\nWell.{close}", "AFTER")
}

test "words are still quoted inside a second quotation" {
  ((open, close), (inner_open, inner_close)) = (each(quotes), each(quotes))
  expect is_quoted("{open}I’m {inner_open}the WITHIN{inner_close} here.{close}", "WITHIN")
}
