// The suggestions for a draft, once other stories have been published.
import ./drawn_series { Line, Lines, Series, book_from, is_true_of, model_count, said }
import ./helpers { about_a, in_hospital, linked, source_a, source_b }
import ./notebook { Notebook }
import ./suggestions { Suggestion }
import ./verdict { Limit }
import ./workplace { Wording }

fn cards(book: Notebook, limit: Limit) -> List<Suggestion> {
  suggestions.find(book.story, book.workplace, 0, limit, published: book.printed(0).details)
}

fn offered(book: Notebook, limit: Limit) -> List<(Text, Int)> {
  cards(book, limit).map(it => (it.story.text, it.count))
}

test "a card counts what's published, and there's none if that alone is too few" {
  book = in_hospital([about_a("She joined last spring.")], about_a("A manager spoke."))
  expect offered(book, 8) == [("An employee spoke.", 9)]
  expect offered(book, 9).is_empty()
}

test "a detail that's out is left, though another under its column is reworded" {
  book = in_hospital([about_a("An administrator.")], about_a("A manager, an administrator."))
  expect offered(book, 7) == [("An administrator, an administrator.", 11)]

  // No phrase is true of both a veteran and an administrator, so the column is dropped.
  var veteran = Notebook { ..book, story: about_a("A veteran, an administrator.") }
  veteran.workplace.set_wording(:column(1), Wording {
    phrase: "veteran",
    kinds: ["manager", "nurse"],
  })

  expect offered(veteran, 7) == [("An employee, an administrator.", 11)]
}

test "a detail is out if the published ones leave nobody who doesn't fit it" {
  // All the assistant managers joined last fall.
  var book = in_hospital([about_a("An assistant manager.")], about_a("She joined last year."))
  expect offered(book, 3) == [("The source joined last year.", 4)]
}

test "only the last resort rewords a pronoun that's out, to keep a cut from moving it" {
  draft = linked("A nurse spoke.\nIt began last spring. She hid.", [
    ("A nurse spoke.", source_b),
    ("last spring", source_a),
  ])
  book = in_hospital([about_a("She spoke.")], draft)
  expect offered(book, 9) == [("A nurse spoke.\nIt began last year. She hid.", 12)]
  expect offered(book, 12) == [("A nurse spoke.\nIt began. The source hid.", 44)]
}

fn is_possible(lines: [Line]) -> Bool {
  ["manager", "assistant manager", "nurse"].any(
    job => ["last spring", "last fall", "long ago"].any(
      date => [true, false].any(is_woman => lines.all(it => is_true_of(it, job, date, is_woman)))
    )
  )
}

type SmallLimit = Int where 1 <= it <= 20

// Whole sentences are linked, so no cut moves a pronoun and the last resort is never needed.
fn check_cards(published: Series, draft: Lines, limit: Limit) {
  (book, out, all) = (book_from(published, draft), said(published), said(published + [draft]))
  found = cards(book, limit)
  expect not found.is_empty() == (is_possible(all) and model_count(all) <= limit < model_count(out))
  for card in found {
    expect card.count == Notebook { ..book, story: card.story }.count(0)
    expect limit < card.count <= model_count(out)
    for i, text in card.story.text.split_text("\n\n") {
      (line, _) = draft[i]
      if not out.is_empty() and model_count(out + [line]) == model_count(out) {
        expect text == line.text
      }
    }
  }
}

test "a draft has cards just when they could help, and each is exact and leaves what's out" (
  published: Series,
  draft: Lines,
  limit: SmallLimit,
) {
  set_time_limit(120s)
  check_cards(published, draft, limit)
}

// Drawn lines often clash, so this tries every mix of the lines that are true of one person.
test "that holds however one person's details are shared between two stories" {
  set_time_limit(120s)
  var mixes = List<Lines>()
  for role in [Line.manager, :boss] {
    for date in [Line.spring, :year] {
      mixes.push([(role, :to_a), (date, :to_a), (:she, :unlinked)])
      mixes.push([(role, :to_a), (date, :to_a)])
    }
  }

  for line in [Line.manager, :boss, :spring, :year, :she] {
    mixes.push([(line, :to_a)])
    mixes.push([(line, :to_a), (:she, :to_a)])
  }

  for published in mixes {
    for draft in mixes {
      for limit in [1, 3, 8, 12] { check_cards([published], draft, limit) }
    }
  }
}
