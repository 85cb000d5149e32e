// Decides what the page shows under "Broader wording".
import ./assessment { Assessment, Clash }
import ./clues
import ./crowd
import ./mentions
import ./notebook { Notebook }
import ./suggestions { Suggestion }

// No case has both, so the page can't show a suggestion beside a clash.
pub type Advice = clashes(List<Clash>) | offers(List<Suggestion>)

pub fn Advice.offered(self) -> [Suggestion] {
  if self is :offers(offered) { offered } else { [] }
}

// No search is made while `is_waiting`, and so nothing is offered.
pub fn of(book: Notebook, shown: Assessment, is_waiting: Bool) -> Advice {
  spec found = mentions.find(book.story.text, book.workplace)

  // There's a note exactly when the source's details clash, and otherwise nothing is held back.
  claim if book.printed(shown.source) returns printed
      and assessment.assess(book, found, printed) returns current
      and shown == current {
    details = clues.details(clues.about(book.story, found, shown.source), known: printed.details)
    match result {
      :clashes(notes) =>
        not crowd.could_be_one_person(details) and not notes.is_empty() and notes == shown.clashes
      :offers(offered) => crowd.could_be_one_person(details)
        and if is_waiting {
          offered.is_empty()
        } else {
          if suggestions.find(
            book.story,
            book.workplace,
            shown.source,
            book.limit(shown.source),
            published: printed.details,
          ) returns cards {
            offered == cards
          }
        }
    }
  }

  claim every suggestion in result.offered() {
    clues.count(suggestion.story, book.workplace, shown.source, published: shown.published)
        == suggestion.count
      and shown.limit
        < suggestion.count
        <= crowd.fitting_all(book.workplace.groups(), shown.published)
  }

  if not shown.clashes.is_empty() { return :clashes(shown.clashes) }
  if is_waiting or not shown.verdict.is_warning { return :offers([]) }
  :offers(
    suggestions.find(
      book.story,
      book.workplace,
      shown.source,
      shown.limit,
      published: shown.published,
    )
  )
}
