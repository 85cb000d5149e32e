// What a card does to the words in a quotation, and to those after one.
import test_tabs
import ./helpers { about_a, book_of, infirmary }
import ./page_helpers { card_counts, open_book }
import ./suggestions

// The draft that's left by the card that shows a count.
fn left_by(count: Int, text: Str) -> Text? {
  book = infirmary(about_a(text))
  suggestions.find(book.story, book.workplace, 0, 5)
    .first_where(it => it.count == count)?.story.text
}

test "a gap replaces a detail in a quotation, however that's wrapped or marked" {
  text = each(
    "“I saw the charts.\nNobody in oncology was told.\n\n“It was wrong,” the nurse said.",
    "‘I saw the charts.\nNobody in oncology was told,’ the nurse said.",
    "‘The nurses’ station in oncology was empty.\n\n‘Nobody came,’ the nurse said.",
    "“I saw the charts.\nThey called it “the purge” in oncology.\nIt was wrong,” the nurse said.",
    "The nurse said—\"[they] knew in oncology.\"",
  )
  expect left_by(17, text) == text.replace("oncology", "[…]")
}

test "new words in a wrapped quotation are in square brackets" with test_tabs {
  text = "“I saw the charts.\nI was a nurse in oncology then.\n\n“It was wrong.”"
  tab = open_book(infirmary(about_a(text)))
  expect card_counts(tab) == ["17", "14"]
  tab.click("Use this: [an employee]")
  expect tab.value("Story") == text.replace("a nurse", "[an employee]")
}

test "words after a closed quotation get no brackets" {
  text = each(
    "“I saw the charts.\n“It was wrong,” the source said.\nA nurse in oncology agreed.",
    "‘I saw it,’ the source said.\nThe nurses’ station in oncology was empty.",
  )
  expect left_by(17, text) == text.replace(" in oncology", "")
}

test "a line of only a zero-width space ends a quotation, as any blank line does" {
  (gap, left) = each(("\n", "A nurse in […] agreed."), ("\n\u{200b}\n", "A nurse agreed."))
  expect left_by(17, "“We saw it.{gap}A nurse in oncology agreed.") == "“We saw it.{gap}{left}"
}

// The rest draws stories whose quotations are known. Details stand where a word is "#".
table Marks    | open: Str | close: Str | is_double: Bool {
  curly        | "“"       | "”"        | true
  straight     | "\""      | "\""       | true
  single       | "‘"       | "’"        | false
  plain_single | "'"       | "'"        | false
}

// "<" and ">" are an inner quotation's marks, and "^" is an apostrophe.
const sayings: List<Text> = [
  "# knew",
  "it ended.\nNobody #",
  "we\nleft #",
  "the nurses^ station #",
  "it^s #",
  "the nurses^, # and porters^ rooms",
  "they called it <the purge> #",
  "it was\n<the purge> #",
  "we left.\n<The purge> was #",
  "they said <no #,> and",
  "<the bosses> knew #",
  "we were goin^ #",
  "a 6\" pipe #",
  "[we] left #",
  "in the ^90s #",
  "rock ^n^ roll #",
  "we left. # It",
  "so [sic # we",
]

const narrations: List<Text> = [
  "One said #.", "The bosses^ aide was #.", "It^s #.\nSo it was.", "A 6\" pipe was #.",
  "The fault # was the bosses^.", "Acme Inc.^s aide was #.",
]

const leads: List<Text> = ["", "One said: ", "One said—", "One said:", "One said,\n", "("]
const openings: List<Text> = ["We", "[They]", "…and", "[…] so", "<So> we", "$5"]
const closings: List<Text> = [",>", ".>", "?>", " it>", " it>,", " it>—", ".>[1]", "—>"]

type Picks = List<u8> where it.size <= 3

data Quotation { marks: Marks, inner: Marks, lead: u8, opening: u8, sayings: Picks, closing: u8 }

// The last quotation in a paragraph may be left open, as when it goes on in the next.
data Paragraph { narration: u8, quotation: Quotation, is_left_open: Bool, blank_line: u8 }
type Paragraphs = List<Paragraph> where it.size <= 2

fn pick(texts: [Text], number: u8) -> Text { texts[number % texts.size] }

fn with_marks(text: Str, marks: Marks, apostrophe: Str, detail: Str) -> Text {
  text
    .replace("<", marks.open)
    .replace(">", marks.close)
    .replace("^", apostrophe)
    .replace("#", detail)
}

fn Paragraph.text(self, said: Str, told: Str) -> Text {
  it = @quotation
  apostrophe = if it.marks is :curly | :single { "’" } else { "'" }
  middle = ([pick(openings, it.opening)] + it.sayings.map(n => pick(sayings, n)) + ["#"]).join(" ")
  start = "{pick(leads, it.lead)}{it.marks.open}{with_marks(middle, it.inner, apostrophe, said)}"
  narration = with_marks(pick(narrations, @narration), it.marks, apostrophe, told)
  end = if @is_left_open {
    "."
  } else {
    "{pick(closings, it.closing).replace(">", it.marks.close)} one said.\n{narration}"
  }

  "{narration}\n{start}{end}{pick(["\n\n", "\n \n", " \n\t\n"], @blank_line)}"
}

fn draft(paragraphs: [Paragraph], said: Str, told: Str) -> Text {
  paragraphs.map(it => it.text(said, told)).join("")
}

// Uses the card that drops every detail under Department, or under Role.
fn reworded(text: Str, column: Int, kind: Text) -> Text {
  book = book_of(about_a(text), column, [(kind, 1, 0), ("other", 9, 9)])
  suggestions.find(book.story, book.workplace, 0, 5).first()?.story.text else text
}

test "no word enters or leaves a quotation without square brackets, even at a second card" (
  paragraphs: Paragraphs,
) {
  set_time_limit(120s)
  var text = draft(paragraphs, "in oncology", "there")
  for _ in 0..2 {
    expect reworded(text, 2, "oncology") == text.replace("oncology", "[…]")
    marked = text.replace("nurses", "[employees]")
    text = reworded(text, 1, "nurse")
    expect text == marked
  }
}

// An inner quotation with the outer one's marks could be read either way, and so could "'90s".
fn Quotation.is_plain(self) -> Bool {
  @marks.is_double != @inner.is_double
    and not (@marks == :plain_single and @sayings.any(it => pick(sayings, it).contains("^90s")))
}

test "words outside quotations that are plainly closed get no brackets" (drawn: Paragraphs) {
  set_time_limit(120s)
  paragraphs = drawn.filter(it => it.quotation.is_plain())
  expect reworded(draft(paragraphs, "there", "here in oncology"), 2, "oncology")
    == draft(paragraphs, "there", "here")
}
