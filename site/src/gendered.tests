import test_tabs { css }
import ./helpers { book_of, example_about, linked, source_a }
import ./page_helpers { headline, open_book }
import ./suggestions

test "a businesswoman is a woman, and is reworded as a businessperson" with test_tabs {
  tab = open_book(example_about("The businesswoman"))
  expect headline(tab) == "1 of 159 fits Source A"
  expect tab.texts(css(".suggestions li")).last()
    == "businesswoman businessperson last spring last year 6 would fit Use this"
  tab.click("Use this: businessperson, last year")
  expect headline(tab) == "6 of 159 fit Source A"
  expect tab.value("Story").contains("The businessperson kept")
}

const titles: List<(Text, Gender, Text)> = [
  ("businesswoman", :woman, "businessperson"),
  ("businesswomen", :woman, "businesspeople"),
  ("businessman", :man, "businessperson"),
  ("businessmen", :man, "businesspeople"),
  ("chairwoman", :woman, "chair"),
  ("chairwomen", :woman, "chairs"),
  ("saleswoman", :woman, "salesperson"),
  ("saleswomen", :woman, "salespeople"),
  ("waitress", :woman, "server"),
  ("waitresses", :woman, "servers"),
  ("actress", :woman, "actor"),
  ("actresses", :woman, "actors"),
]

test "each title gives its gender, and has a rewording that doesn't" {
  (title, gender, neutral) = each(titles)
  text = "The {title} spoke."
  book = book_of(linked(text, [(text, source_a)]), 1, [("clerk", 3, 4)])
  expect book.count(0) == if gender == :woman { 3 } else { 4 }
  expect suggestions.find(book.story, book.workplace, 0, 5).map(it => (it.story.text, it.count))
    == [("The {neutral} spoke.", 7)]
}

test "a title that's also a kind of staff gives both details" {
  (title, gender, _) = each(titles)
  text = "The {title} spoke."
  book = book_of(linked(text, [(text, source_a)]), 1, [(title, 1, 2), ("clerk", 30, 40)])
  expect book.count(0) == if gender == :woman { 1 } else { 2 }
}

test "a wife or a daughter is too often someone else to give a gender" {
  text = "The {each("wife", "wives", "daughter", "daughters")} spoke."
  expect book_of(linked(text, [(text, source_a)]), 1, [("clerk", 3, 4)]).count(0) == 7
}
