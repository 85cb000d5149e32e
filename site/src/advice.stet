// Decides what the page shows under "Broader wording".
import ./assessment { Assessment, Clash }
import ./clues
import ./crowd
import ./mentions
import ./notebook { Notebook }
import ./suggestions { Suggestion }

// No case has both, so the page can't show a suggestion beside a clash.
pub type Advice = clashes(List<Clash>) | offers(List<Suggestion>)

pub fn Advice.offered(self) -> [Suggestion] {
  if self is :offers(offered) { offered } else { [] }
}

// No search is made while `is_waiting`, and so nothing is offered.
pub fn of(book: Notebook, shown: Assessment, is_waiting: Bool) -> Advice {
  spec found = mentions.find(book.story.text, book.workplace)
  spec printed = book.printed(shown.source)
  spec details =
    clues.details_about(book.story, book.workplace, shown.source, published: printed.details)

  // There's a note exactly when the source's details clash, and otherwise nothing is held back.
  claim if assessment.assess(book, found, printed) returns current and shown == current {
    match result {
      :clashes(notes) =>
        not crowd.could_be_one_person(details) and not notes.is_empty() and notes == shown.clashes
      :offers(offered) => crowd.could_be_one_person(details)
        and offered
          == if is_waiting {
            []
          } else {
            suggestions.find(
              book.story,
              book.workplace,
              shown.source,
              book.limit(shown.source),
              published: printed.details,
            )
          }
    }
  }

  claim every suggestion in result.offered() {
    clues.count(suggestion.story, book.workplace, shown.source, published: shown.published)
        == suggestion.count
      and suggestion.count > shown.limit
  }

  if not shown.clashes.is_empty() { return :clashes(shown.clashes) }
  if is_waiting or not shown.verdict.is_warning { return :offers([]) }
  :offers(
    suggestions.find(
      book.story,
      book.workplace,
      shown.source,
      shown.limit,
      published: shown.published,
    )
  )
}
