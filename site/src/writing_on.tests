// What's written after a dash, an ellipsis or a blank line mustn't change a detail before it.
import test_tabs
import ./helpers { about_a, book_of, infirmary }
import ./mentions { Mention }
import ./notebook { Notebook }
import ./page_helpers { counts, open_book }
import ./story { Story }
import ./workplace { Wording }

fn with_assistants(text: Str) -> Notebook {
  book_of(about_a(text), 1, [("assistant", 1, 0), ("assistant manager", 20, 0)])
}

test "an assistant doesn't become an assistant manager" {
  rest = each(
    " – managers",
    " - managers",
    " -- managers",
    "… Managers",
    " […] Managers",
    "\n \nManagers",
  )
  expect with_assistants("The source is an assistant{rest} never asked.").count(0) == 1
}

test "the warning stays as she writes on past a dash" with test_tabs {
  tab = open_book(with_assistants("The source is an assistant"))
  tab.press_in("Story", "ctrl+end")
  tab.paste("Story", " – managers never asked.")
  expect counts(tab) == ["Source A 1"] and tab.is_visible("This points to one person")
}

test "a phrase is still read across a hyphen, a line break or a bracket" {
  text = "A nurse on the night{each("-shift", "–shift", "\nshift", " [shift]")} saw it."
  expect infirmary(about_a(text)).count(0) == 2
}

// The rest draws a table's phrases, and a story from the same few words.
type Word = assistant | manager | night | lady

// `is_dash` is for the marks that let a phrase be read across a dash or an ellipsis.
table Joint | text: Str | is_dash: Bool {
  space     | " "       | false
  comma     | ", "      | false
  stop      | ". "      | false
  slash     | "/"       | false
  bracket   | " ("      | false
  hyphen    | "-"       | true
  dash      | " – "     | true
}

data Phrase { first: Word, joint: Joint, second: Word? }
type Phrases = List<Phrase> where it.size <= 4

fn Phrase.text(self) -> Text {
  @first.name + (@second.map(word => "{@joint.text}{word.name}") else "")
}

const dashes: List<Text> = [
  " - ", " – ", " — ", " ― ", "\u{a0}–\u{a0}", " -\n", "\n- ", "--", " -- ", "” – “",
  "…", "… ", " … ", "...", " . . . ", " […] ", " [...] ", " \u{200b}-\u{ad} ",
]

const blank_lines: List<Text> = ["\n\n", "\n \n", " \n\t\n ", ".\n \t \n", "\n\u{a0}\n", "-\n\n"]

fn details_in(text: Str, book: Notebook, end: Size) -> List<Mention> {
  mentions.find(text, book.workplace).filter(it => it.span.start < end)
}

test "words after a dash, an ellipsis or a blank line never change an earlier detail" (
  entered: Phrase,
  others: Phrases,
) {
  phrases = [entered] + others
  var book = book_of(Story(""), 1, phrases.map(it => (it.text(), 1, 0)))
  book.workplace.set_wording(:gender, Wording { phrase: entered.text(), kinds: ["woman"] })
  start = "It was the {entered.first.name}"
  for gap in blank_lines + (if phrases.any(it => it.joint.is_dash) { [] } else { dashes }) {
    for word in Word.all {
      expect details_in("{start}{gap}{word.name} said", book, start.size)
        == details_in(start, book, start.size)
    }
  }
}

test "a phrase that has a hyphen, a dash or an ellipsis there itself is read across one" {
  kind = "night{each("-", "–", " - ", " – ", "--", "… ")}shift"
  text = "the night{each(" - ", " – ", " -- ", "… ", " […] ", " ", "-")}shift"
  expect book_of(about_a(text), 1, [(kind, 1, 0), ("day", 9, 0)]).count(0) == 1
}
