// What must hold of every card, on drafts that are drawn from scraps.
import ./helpers { about_a, infirmary }
import ./suggestions { Suggestion }
import ./words

table Scrap  | text: Str  | is_detail: Bool {
  department | "oncology" | true
  year       | "2019"     | true
  gender     | "female"   | true
  job        | "nurse"    | false
  noun       | "ward"     | false
  filler     | "saw"      | false
  pronoun    | "they"     | false
}

table Lead | text: Str {
  nothing  | ""
  in_it    | "in "
  since    | "since "
  of_the   | "of the "
  with_a   | "with a "
}

table Wrapping | open: Str | close: Str {
  bare         | ""        | ""
  still_bare   | ""        | ""
  brackets     | "("       | ")"
}

table Ending | text: Str {
  space      | " "
  comma      | ", "
  stop       | ". So "
  line       | "\n"
  line_stop  | ".\n"
  paragraph  | ".\n\n"
}

data Piece { lead: Lead, scrap: Scrap, wrapping: Wrapping, ending: Ending }
type Pieces = List<Piece> where it.size <= 5

fn text_of(pieces: [Piece], has_gaps: Bool = false) -> Text {
  pieces
    .map(it => {
      word = if has_gaps and it.scrap.is_detail { "[…]" } else { it.scrap.text }
      "{it.wrapping.open}{it.lead.text}{word}{it.wrapping.close}{it.ending.text}"
    })
    .join("")
}

// With a limit of 27, a card has to drop every detail.
fn cards(text: Str, limit: u8) -> List<Suggestion> {
  book = infirmary(about_a(text))
  suggestions.find(book.story, book.workplace, 0, limit)
}

// A card gives one line to a change, whether or not it took an "a" or an "an" each time.
fn spellings(text: Str) -> List<Text> {
  words.split(text).map(word => word.lower).filter(word => word is not "a" | "an")
}

fn expect_all_shown(text: Str, card: Suggestion) {
  var before = spellings(text), after = spellings(card.story.text)
  for change in card.changes {
    for _ in 0..change.times {
      before.append(spellings(change.after))
      after.append(spellings(change.before))
    }
  }

  expect before.sorted() == after.sorted()
}

test "a card shows every word that it takes out, and leaves no stray space or mark" (
  pieces: Pieces,
) {
  set_time_limit(120s)
  text = "{text_of(pieces)}then."
  for card in cards(text, each(5, 27)) {
    expect_all_shown(text, card)
    for stray in ["  ", " ,", " .", " )", "( ", "()", ",,", ",.", ".,", "\n,", " \n", "\n "] {
      expect not card.story.text.contains(stray)
    }

    expect not card.story.text.starts_with(",") and not card.story.text.starts_with(" ")
  }
}

const run_words: List<Text> = [
  "a", "An", "oncology", "2019", "female", "nurse", "nurses", "she", "ward", "in", "saw.",
]

type Run = List<u8> where it.size <= 6

test "where details stand side by side, a card strikes out only what the draft has" (run: Run) {
  set_time_limit(120s)
  text = run.map(it => run_words[it % run_words.size]).join(" ")
  for card in cards(text, each(5, 20, 27)) {
    for change in card.changes { expect text.contains(change.before) }
    expect_all_shown(text, card)
  }
}

test "whatever is cut round a quotation, only its details leave it, each for a gap" (
  before: Pieces,
  said: Pieces,
  after: Pieces,
) {
  set_time_limit(120s)
  (open, close) = each(("“", "”"), ("\"", "\""))
  spoken = said.filter(it => it.scrap != :job and it.ending != :paragraph)
  ending = each("it,", "it was in")
  text = "{text_of(before)}{open}we {text_of(spoken)}{ending}{close} {text_of(after)}oncology."
  [card] = cards(text, 27) else panic("there's one card")
  expect card.story.text.contains("{open}we {text_of(spoken, has_gaps: true)}{ending}{close}")
}
