// What's written after a dash, an ellipsis or a blank line mustn't change a detail before it.
import test_tabs
import ./helpers { book_of, infirmary, linked, source_a }
import ./notebook { Notebook }
import ./page_helpers { counts, open_book }

fn with_assistants(text: Str) -> Notebook {
  book_of(linked(text, [(text, source_a)]), 1, [("assistant", 1, 0), ("assistant manager", 20, 0)])
}

test "an assistant doesn't become an assistant manager" {
  rest = each(
    " – managers",
    " - managers",
    " -- managers",
    "… Managers",
    " […] Managers",
    "\n \nManagers",
  )
  expect with_assistants("The source is an assistant{rest} never asked.").count(0) == 1
}

test "the warning stays as she writes on past a dash" with test_tabs {
  tab = open_book(with_assistants("The source is an assistant"))
  tab.press_in("Story", "ctrl+end")
  tab.paste("Story", " – managers never asked.")
  expect counts(tab) == ["Source A 1"] and tab.is_visible("This points to one person")
}

test "a phrase is still read across a hyphen, a line break or a bracket" {
  text = "A nurse on the night{each("-shift", "–shift", "\nshift", " [shift]")} saw it."
  expect infirmary(linked(text, [(text, source_a)])).count(0) == 2
}
