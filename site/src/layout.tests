import json
import test_tabs { css, open_blank_tab, open_tab }
import ./helpers { example_published }

with test_tabs

test "every pane fits a phone and a tablet" {
  tab = open_tab("/")
  for width in [360, 820] {
    tab.resize(width, 800)
    for pane in ["Published", "Head counts", "Wording", "Your story"] {
      tab.click(pane)
      expect not tab.overflows_horizontally(css("html"))
    }
  }
}

test "on a phone, the head counts keep their headings" {
  tab = open_tab("/")
  tab.resize(390, 800)
  tab.click("Head counts")
  expect tab.is_visible(css("th", text: "Women"))
}

test "on a phone, the count shows above the story" {
  tab = open_tab("/")
  tab.resize(390, 800)
  expect tab.texts(css(".tally-line")) == ["1 of 159 fits Source A"]
}

test "a press on a highlight lands on the same words in the field, at any width" {
  tab = open_tab("/")
  for width in [390, 1280] {
    tab.resize(width, 1600)
    (field, mark) =
      (tab.bounding_box("Story"), tab.bounding_box(css(".highlights .loose", text: "driver")))
    tab.point_at("Story", mark.x - field.x + mark.width / 2.0, mark.y - field.y + mark.height / 2.0)
    tab.double_click("Story")
    expect tab.texts(css(".highlights .target.loose")) == ["driver"]
    tab.click("Head counts")
    tab.click("Your story")
  }
}

test "the page survives random use" {
  set_time_limit(120s)
  open_tab("/").run_random_steps(80)
}

test "published stories fit a phone, where a tap picks a sentence to link" {
  var book = example_published(0)
  book.add_published("{"Unbroken".repeat(40)} is a packer.")
  tab = open_blank_tab()
  tab.add_touch_screen()
  tab.resize(360, 800)
  tab.store(:local, "notebook", json.encode(book))
  tab.visit("/")
  expect not tab.overflows_horizontally(css("html"))
  tab.tap("Published")
  expect not tab.overflows_horizontally(css("html"))
    and not tab.overflows_horizontally(css("#panes"))
  tab.tap(css(".stories [role=tab]", showing: "Unbroken"))
  expect not tab.overflows_horizontally(css("html"))
  tab.tap("Published story")
  tab.tap("About Source A")
  expect tab.texts(css(".tally-line")) == ["9 of 159 fit Source A"]
  tab.tap("Remove story 2")
  expect not tab.overflows_horizontally(css("dialog"))
}
