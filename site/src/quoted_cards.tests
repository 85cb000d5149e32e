// What a card does to the words in a quotation, and to those after one.
import test_tabs
import ./helpers { infirmary, linked, source_a }
import ./page_helpers { card_counts, open_book }
import ./suggestions

// The draft that's left by the card that shows a count.
fn left_by(count: Int, text: Str) -> Text? {
  book = infirmary(linked(text, [(text, source_a)]))
  suggestions.find(book.story, book.workplace, 0, 5)
    .first_where(it => it.count == count)?.story.text
}

test "a gap replaces a detail in a quotation, however that's wrapped or marked" {
  text = each(
    "“I saw the charts.\nNobody in oncology was told.\n\n“It was wrong,” the nurse said.",
    "‘I saw the charts.\nNobody in oncology was told,’ the nurse said.",
    "‘The nurses’ station in oncology was empty.\n\n‘Nobody came,’ the nurse said.",
    "“I saw the charts.\nThey called it “the purge” in oncology.\nIt was wrong,” the nurse said.",
    "The nurse said—\"[they] knew in oncology.\"",
  )
  expect left_by(17, text) == text.replace("oncology", "[…]")
}

test "new words in a wrapped quotation are in square brackets" with test_tabs {
  text = "“I saw the charts.\nI was a nurse in oncology then.\n\n“It was wrong.”"
  tab = open_book(infirmary(linked(text, [(text, source_a)])))
  expect card_counts(tab) == ["17", "14"]
  tab.click("Use this: [an employee]")
  expect tab.value("Story") == text.replace("a nurse", "[an employee]")
}

test "words after a closed quotation get no brackets" {
  text = each(
    "“I saw the charts.\n“It was wrong,” the source said.\nA nurse in oncology agreed.",
    "‘I saw it,’ the source said.\nThe nurses’ station in oncology was empty.",
  )
  expect left_by(17, text) == text.replace(" in oncology", "")
}
