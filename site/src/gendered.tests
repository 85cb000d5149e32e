import test_tabs { css }
import ./helpers { example_about }
import ./page_helpers { headline, open_book }

test "a businesswoman is a woman, and is reworded as a businessperson" with test_tabs {
  tab = open_book(example_about("The businesswoman"))
  expect headline(tab) == "1 of 159 fits Source A"
  expect tab.texts(css(".suggestions li", text: "businessperson")).last()
    == "businesswoman businessperson last spring last year 6 would fit Use this"
  tab.click("Use this: businessperson, last year")
  expect headline(tab) == "6 of 159 fit Source A"
  expect tab.value("Story").contains("The businessperson kept")
}
