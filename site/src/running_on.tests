// Where a sentence runs on past a stop or a line break, for a click and for an unlinked pronoun.
import test_tabs { css }
import ./example
import ./helpers { linked, source_a, source_b }
import ./notebook { Notebook }
import ./page_helpers { click_detail, counts, open_book }
import ./story { Story }

const times: List<Text> = [
  "on Jan. 5,", "at 5 a.m. Monday,", "with Gov. Lee,", "on Monday,\n", "on\nMonday,",
]

const first = "A driver saw the logs."

fn second(time: Str) -> Text {
  "After she came in {time} the manager in dry goods saw them too."
}

fn in_warehouse(story: Story) -> Notebook { Notebook { ..example.open(), story } }

test "a click links all of a sentence that has a date, a title or a line break" with test_tabs {
  set_time_limit(120s)
  sentence = second(each(times))
  tab = open_book(in_warehouse(Story("{first}\n\n{sentence}")))
  click_detail(tab, "driver")
  tab.click("About Source B")
  click_detail(tab, "manager")
  tab.click("About Source A")
  expect counts(tab) == ["Source A 4", "Source B 34"] and tab.is_visible("Too few people fit")
  expect tab.texts(css(".highlights .linked.tint-0")).join(" ") == sentence.words().list().join(" ")
}

test "an unlinked pronoun counts toward a source who comes after one of those" {
  book = in_warehouse(linked("{first}\n\n{second(each(times))}", [
    (first, source_b),
    ("the manager in dry goods", source_a),
  ]))
  expect book.count(0) == 4 and book.count(1) == 5
}
