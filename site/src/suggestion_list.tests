import test_tabs { css, open_tab }
import ./page_helpers { headline }

with test_tabs

const first = "Use this: an employee"

test "each suggestion shows its changes and its count" {
  tab = open_tab("/")
  expect tab.texts(css(".suggestions .changes")) == [
    "a manager an employee ×2",
    "a manager a supervisor ×2 last spring last year",
    "a manager a supervisor ×2 She The source",
    "last spring some time ago",
    "She The source last spring last year",
  ]
  expect tab.texts(css(".suggestions .count b")) == ["13", "10", "8", "6", "6"]
}

test "using any suggestion gives the count that it showed" {
  for place, count in open_tab("/").texts(css(".suggestions .count b")) {
    tab = open_tab("/", browser: "browser {place}")
    tab.click(css(".suggestions li:nth-of-type({place + 1}) button"))
    expect headline(tab) == "{count} of 159 fit Source A"
    expect tab.count(css(".suggestions li")) == 0
    expect not tab.screen().lower_ascii().contains("safe")
  }
}

test "pointing at a suggestion shows its crowd, and changes nothing" {
  tab = open_tab("/")
  tab.hover(first)
  expect tab.count(css(".person.fits")) == 13 and headline(tab) == "1 of 159 fits Source A"
  tab.hover("Story")
  expect tab.count(css(".person.fits")) == 1
}

test "a limit that the whole staff can't pass gets no suggestions, and a reason" {
  tab = open_tab("/")
  tab.type("Limit", "159")
  tab.press("enter")
  expect tab.has_text(
    css(".suggestions"),
    "No wording can help, since the whole staff is only 159.",
  )
}

test "suggestions are for the source on show, and leave the other's passages alone" {
  tab = open_tab("/")
  tab.click("Show Source B, crowd of 29")
  tab.type("Limit", "29")
  tab.press("enter")
  expect tab.texts(css(".suggestions .count b")) == ["76", "34"]
  tab.click("Use this: the source")
  expect tab.texts(css(".sources .source")) == ["Source A 1", "Source B 34"]
  expect tab.value("Story").contains("A driver said the source twice")
  expect tab.value("Story").contains("spokesman said he was")
}
