import test_tabs { BrowserTab, css, role, wait }
import ./page_helpers { enter, headline, open_table }

with test_tabs

test "each of a row's counts changes the crowd in its own way" {
  tab = open_table()
  expect tab.value("Joined, row 4") == "last fall" and tab.value("Men, row 4") == "1"
  enter(tab, "Women, row 1", "7")
  enter(tab, "Men, row 1", "20")
  enter(tab, "Other/unsure, row 1", "3")
  expect headline(tab) == "7 of 188 fit Source A"
  expect tab.name_of(css(".tally.fits")) == "Women, row 1"
  expect tab.texts(css(".total")) == ["188 people in all"]
  expect tab.has_text(css(".unsure"), "Up to 3 more")
}

test "a count that isn't one is refused" {
  tab = open_table()
  for text in ["-4", "lots", "2.5"] {
    enter(tab, "Women, row 1", text)
    expect headline(tab) == "1 of 159 fits Source A"
  }
}

test "a count that's cleared is 0, since she's told to leave what she doesn't know blank" {
  tab = open_table()
  enter(tab, "Women, row 1", "20")
  enter(tab, "Women, row 1", "")
  expect headline(tab) == "0 of 158 fit Source A" and tab.value("Women, row 1") is "" | "0"
}

test "a row that's like another starts with nobody in it" {
  tab = open_table()
  tab.click("Add a row like row 1")
  expect tab.is_focused("Role, row 14") and headline(tab) == "1 of 159 fits Source A"
  enter(tab, "Women, row 14", "2")
  expect headline(tab) == "3 of 161 fit Source A"
}

test "a new row is unknown until it's filled in, by typing or by picking" {
  tab = open_table()
  tab.click("Add a row")
  enter(tab, "Women, row 14", "4")
  expect headline(tab) == "1 of 163 fits Source A"
  enter(tab, "Role, row 14", "Managers")
  tab.type("Joined, row 14", "spr")
  tab.click(role(:option, "last spring"))
  expect tab.value("Joined, row 14") == "last spring" and headline(tab) == "5 of 163 fit Source A"
}

test "a kind that's half typed when she leaves the table is kept" {
  tab = open_table()
  tab.type("Joined, row 2", "last spring")
  tab.click("Your story")
  expect headline(tab) == "2 of 159 fit Source A"
}

test "removing the source's row leaves nobody, until that's undone" {
  tab = open_table()
  tab.click("Remove row 1")
  expect headline(tab) == "0 of 158 fit Source A" and tab.is_visible("Nobody is known to fit")
  tab.click("Undo")
  expect headline(tab) == "1 of 159 fits Source A"
}

test "cells that differ only by a sign are named, and not counted until they're put in words" {
  tab = open_table()
  enter(tab, "Joined, row 2", "<last spring")
  expect headline(tab) == "0 of 159 fit Source A" and tab.count(css(".tally.fits")) == 0
  expect tab.has_text(css(".lookalikes"), "can’t tell “last spring” from “<last spring”")
  enter(tab, "Joined, row 2", "before last spring")
  expect headline(tab) == "1 of 159 fits Source A" and tab.count(css(".lookalikes")) == 0
}

fn notices(tab: BrowserTab) -> Text { tab.texts(css(".toasts")).join("") }

fn meanings(tab: BrowserTab) -> List<Text> {
  tab.click("Wording")
  lines = tab.texts(css(".wording-tab li"))
  tab.click("Head counts")
  lines
}

test "she's told when phrases follow a retyped kind, and one Undo takes it back" {
  tab = open_table()
  enter(tab, "Role, row 12", "surgeon")
  expect notices(tab) == ""
  enter(tab, "Role, row 13", "welder")
  expect notices(tab)
    .contains("“hourly worker” and “trucker” now stand for welder in place of driver.")
  expect meanings(tab)[1..3]
    == ["hourly worker packer or welder 111 people", "trucker welder 19 people"]
  tab.click("Undo")
  expect tab.value("Role, row 12") == "surgeon" and tab.value("Role, row 13") == "driver"
  expect meanings(tab)[1..3]
    == ["hourly worker packer or driver 111 people", "trucker driver 19 people"]
  expect notices(tab) == ""
}

// Every row of a kind, and the phrases that take it in.
const retypings: List<(Text, List<Int>, List<Text>)> = [
  ("Role", [6, 7, 8], ["supervisor"]),
  ("Role", [12, 13], ["hourly worker", "trucker"]),
  ("Joined", [4, 7, 13], ["last year"]),
  ("Joined", [2, 5, 8, 10, 12], []),
]

type Leaving = enter | tab | other_pane | other_change

test "each phrase whose meaning a cell changes is named, however she leaves the cell" {
  set_time_limit(120s)
  (column, rows, phrases) = each(retypings)
  tab = open_table()
  for row in rows[1..] { enter(tab, "{column}, row {row}", "") }
  expect notices(tab) == ""
  tab.type("{column}, row {rows[0]}", "novel")
  match each(Leaving.all) {
    :enter => tab.press("enter")
    :tab => tab.press("tab")
    :other_pane => tab.click("Your story")
    :other_change => tab.click("Add a row")
  }

  wait(1m)
  said = notices(tab)
  expect said.contains("novel") == not phrases.is_empty()
  for i, line in meanings(tab) {
    phrase = ["supervisor", "hourly worker", "trucker", "last year"][i]
    expect line.contains("novel") == phrases.has(phrase)
    expect said.contains("“{phrase}”") == phrases.has(phrase)
  }
}

test "a phrase that a kind outranks isn't said to stand for another yet" {
  tab = open_table()
  enter(tab, "Role, row 12", "trucker")
  enter(tab, "Role, row 13", "welder")
  expect notices(tab).contains(
    "“hourly worker” now stands for welder in place of driver. “trucker” will stand for welder in place of driver, once no kind has the same name."
  )
  tab.click("See Wording")
  expect notices(tab) == "" and tab.is_visible("Change trucker")
}
