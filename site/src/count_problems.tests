import test_tabs { css, open_tab }
import ./helpers { about_a, infirmary }
import ./page_helpers { card_counts, enter, headline, open_book, open_table }

with test_tabs

test "a count that's refused asks for a whole number" {
  tab = open_table()
  for (text, key) in [("about 20", "tab"), ("-4", "enter"), ("2.5", "tab"), ("1000001", "enter")] {
    tab.type("Men, row 2", text)
    tab.press(key)
    expect tab.texts(css(".count-problems p"))
      == ["Men, row 2: Enter a whole number from 0 to 1,000,000, such as 20."]
    expect not tab.screen().contains("valid")
    tab.click("Dismiss")
  }

  enter(tab, "Men, row 2", "1,000")
  expect tab.count(css(".count-problems")) == 0 and headline(tab) == "1 of 1,157 fits Source A"
}

test "so does a limit, which stays as it was" {
  tab = open_tab("/")
  for (text, key) in [("about 5", "tab"), ("0", "enter"), ("2.5", "tab"), ("100001", "enter")] {
    tab.type("Limit", text)
    tab.press(key)
    expect tab.texts(css(".count-problems p"))
      == ["Limit: Enter a whole number from 1 to 100,000, such as 5."]
    expect not tab.screen().contains("valid")
    tab.click("Dismiss")
    expect tab.value("Limit") == "5" and card_counts(tab) == ["13", "10", "8", "6", "6"]
  }
}

test "the largest limit and the largest head count are accepted" {
  text = "A nurse saw it."
  tab = open_book(infirmary(about_a(text)))
  enter(tab, "Limit", "100000")
  expect tab.is_visible("Too few people fit") and card_counts(tab).is_empty()
  expect tab.has_text(css(".suggestions"), "the whole staff is only 28.")
  tab.click("Head counts")
  enter(tab, "Women, row 1", "1000000")
  expect headline(tab) == "1,000,016 of 1,000,027 fit Source A"
  expect tab.count(css(".count-problems")) == 0
}

test "it asks even if she leaves for another pane, and other notices keep their words" {
  tab = open_table()
  tab.type("Women, row 1", "about 20")
  tab.click("Your story")
  expect tab.has_text(css(".count-problems"), "Women, row 1: Enter a whole number")
  tab.set_storage_full(true)
  tab.type("Story", "A draft.")
  expect tab.has_text(css("#notices"), "couldn't be saved")
}
