// A phrase under Wording can have the same name as a kind of staff.
import ./helpers { about_a, book_of }
import ./notebook { Notebook }
import ./suggestions
import ./workplace { Wording }

// Each list has ways to enter one name.
const names: List<List<Text>> = [
  ["supervisor", "Supervisors", "A supervisor", "super\u{ad}visor"],
  ["salesperson", "salespeople"],
  ["RN", "RNs"],
  ["floor chief", "Floor-chief"],
]

// Two people are of the kind, and the phrase is for 31 managers and clerks.
fn with_namesake(text: Str, kind: Text, phrase: Text) -> Notebook {
  rows: List<(Text, u8, u8)> = [("manager", 1, 0), (kind, 1, 1), ("clerk", 10, 20), ("cook", 9, 9)]
  var book = book_of(about_a(text), 1, rows)
  book.workplace.set_wording(:column(1), Wording { phrase, kinds: ["manager", "clerk"] })
  book
}

test "a kind's name counts just that kind, however it and a phrase are spelled" {
  spellings = each(names)
  var book = with_namesake("So {each(spellings)} said.", each(spellings), each(spellings))
  expect book.count(0) == 2
  book.workplace.remove_row(2)
  expect book.count(0) == 31
}

test "a kind's name isn't offered as broader wording for another kind" {
  spellings = each(names)
  var book = with_namesake("A manager spoke.", each(spellings), each(spellings))
  expect suggestions.find(book.story, book.workplace, 0, 1).map(it => (it.story.text, it.count))
    == [("An employee spoke.", 51)]
  book.workplace.remove_row(2)
  expect suggestions.find(book.story, book.workplace, 0, 1).map(it => it.count) == [31]
}
