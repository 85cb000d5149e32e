// Text from a web page or a PDF has characters that don't show, and ligatures.
import test_tabs { css, open_tab }
import ./helpers { book_of, linked, source_a }
import ./page_helpers { card_counts, counts, headline, open_book, paste_draft }

test "a character that doesn't show hides no detail, and is reworded with it" with test_tabs {
  for i, unseen in ["\u{ad}", "\u{200b}", "\u{2060}"] {
    tab = open_tab("/", browser: "browser {i}")
    draft =
      tab.value("Story").replace("spring", "spr{unseen}ing").replace("A driver", "A dri{unseen}ver")
    paste_draft(tab, draft)
    expect tab.value("Story") == draft and counts(tab) == ["Source A 1", "Source B 29"]
    expect card_counts(tab) == ["13", "10", "8", "6", "6"]
    tab.click("Use this: The source, last year")
    expect tab.value("Story")
      == draft.replace("She", "The source").replace("last spr{unseen}ing", "last year")
  }
}

test "a ligature is read as its letters, and those in other words stay" with test_tabs {
  text = "A ﬁnance oﬃcer saw the ﬁles."
  rows: List<(Text, u8, u8)> = [("finance officer", 1, 1), ("clerk", 20, 18)]
  tab = open_book(book_of(linked(text, [(text, source_a)]), 1, rows))
  expect headline(tab) == "2 of 40 fit Source A" and card_counts(tab) == ["40"]
  tab.click(css(".suggestions li button"))
  expect tab.value("Story") == "An employee saw the ﬁles."
}
