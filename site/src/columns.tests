import test_tabs { BrowserTab, css, open_tab, role }
import ./page_helpers { headline, select_words }

with test_tabs

fn open_wording() -> BrowserTab {
  tab = open_tab("/")
  tab.click("Wording")
  tab
}

fn pick(tab: BrowserTab, kind: Str) {
  tab.type("Kinds of staff that it’s true of", kind)
  tab.click(role(:option, kind))
}

test "each phrase shows what it means, and how many it's true of" {
  expect open_wording().texts(css(".column-list li")) == [
    "supervisor manager or shift lead 33 people",
    "hourly worker packer or driver 126 people",
    "trucker driver 34 people",
    "last year last spring or last fall 55 people",
  ]
}

test "a detail that the page missed is counted once she says what it means" {
  tab = open_tab("/")
  tab.type("Story", "A packer in the freezer spoke.")
  tab.click("About Source A")
  select_words(tab, "the freezer")
  tab.click("say what it means")
  expect tab.value("Phrase") == "the freezer" and tab.is_disabled("Save")
  pick(tab, "driver")
  tab.type("Column", "Department")
  expect tab.is_disabled("Save")
  pick(tab, "cold storage")
  tab.click("Save")
  expect headline(tab) == "45 of 159 fit Source A"
}

test "a changed phrase is offered with its new count" {
  tab = open_wording()
  tab.click("Change supervisor")
  tab.type("Phrase", "salaried worker")
  pick(tab, "packer")
  tab.click("Save")
  expect not tab.screen().contains("supervisor")
  tab.click("Your story")
  tab.click("Use this: a salaried worker")
  expect headline(tab) == "13 of 159 fit Source A"
}

test "a dialog that's left half filled changes nothing" {
  tab = open_wording()
  tab.click("Change supervisor")
  tab.type("Phrase", "chief")
  tab.click("Cancel")
  expect tab.is_disabled("Undo")
  tab.click("Add a phrase to Role")
  expect tab.value("Phrase") == ""
}

test "with no words that fit everyone, a cut is offered" {
  tab = open_wording()
  tab.type("Words that fit everyone, for Joined", "")
  tab.click("Your story")
  tab.click("Use this: cut last spring")
  expect tab.value("Story").contains("who joined, raised")
    and headline(tab) == "6 of 159 fit Source A"
}

test "a column can be added, named and removed" {
  tab = open_tab("/")
  tab.click("Head counts")
  tab.click("Add a column")
  expect tab.is_focused("Name of New column")
  tab.type("Name of New column", "Shift")
  tab.click("Remove Joined")
  expect headline(tab) == "6 of 159 fit Source A"
  tab.click("Head counts")
  expect tab.value("Shift, row 1") == ""
}
