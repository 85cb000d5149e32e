import test_tabs { BrowserTab, css, open_tab, role }
import ./helpers { example_about }
import ./page_helpers { choose, headline, open_backup_in, open_book, select_words }

with test_tabs

fn open_wording() -> BrowserTab {
  tab = open_tab("/")
  tab.click("Wording")
  tab
}

fn pick(tab: BrowserTab, kind: Str) {
  tab.type("Kinds of staff that it’s true of", kind)
  tab.click(role(:option, kind))
}

test "each phrase shows what it means, and how many it's true of" {
  expect open_wording().texts(css(".wording-tab li")) == [
    "supervisor manager or shift lead 33 people",
    "hourly worker packer or driver 126 people",
    "trucker driver 34 people",
    "last year last spring or last fall 55 people",
  ]
}

test "a detail that the page missed is counted once she says what it means" {
  tab = open_tab("/")
  tab.type("Story", "A packer in the freezer spoke.")
  tab.click("About Source A")
  select_words(tab, "the freezer")
  tab.click("say what it means")
  expect tab.value("Phrase") == "the freezer" and tab.is_disabled("Save")
  pick(tab, "driver")
  tab.type("Column", "Department")
  expect tab.is_disabled("Save")
  pick(tab, "cold storage")
  tab.click("Save")
  expect headline(tab) == "45 of 159 fit Source A"
}

test "a changed phrase is offered with its new count" {
  tab = open_wording()
  tab.click("Change supervisor")
  tab.type("Phrase", "salaried worker")
  pick(tab, "packer")
  tab.click("Save")
  expect not tab.screen().contains("supervisor")
  tab.click("Your story")
  tab.click("Use this: a salaried worker")
  expect headline(tab) == "13 of 159 fit Source A"
}

test "a dialog that's left half filled changes nothing" {
  tab = open_wording()
  tab.click("Change supervisor")
  tab.type("Phrase", "chief")
  tab.click("Cancel")
  expect tab.is_disabled("Undo")
  tab.click("Add a phrase to Role")
  expect tab.value("Phrase") == ""
}

test "with no words that fit everyone, a cut is offered" {
  tab = open_wording()
  tab.type("Words that fit everyone, for Joined", "")
  tab.click("Your story")
  tab.click("Use this: cut last spring")
  expect tab.value("Story").contains("who joined, raised")
    and headline(tab) == "6 of 159 fit Source A"
}

test "a column can be added, named and removed" {
  tab = open_tab("/")
  tab.click("Head counts")
  tab.click("Add a column")
  expect tab.is_focused("Name of New column")
  tab.type("Name of New column", "Shift")
  tab.click("Remove Joined")
  expect headline(tab) == "6 of 159 fit Source A"
  tab.click("Head counts")
  expect tab.value("Shift, row 1") == ""
}

fn add_bride() -> BrowserTab {
  tab = open_book(example_about("The new bride"))
  expect headline(tab) == "3 of 159 fit Source A"
  tab.click("Wording")
  tab.click("Add a phrase to Gender")
  tab.type("Phrase", "bride")
  expect tab.is_disabled("Save")
  tab.click("A woman")
  tab.click("Save")
  tab
}

test "her phrase for a woman counts, after a reload and in a backup too, and is reworded" {
  tab = add_bride()
  expect headline(tab) == "1 of 159 fits Source A"
  expect tab.texts(css(".wording-tab li")).last() == "bride a woman 62 people"
  tab.reload()
  expect headline(tab) == "1 of 159 fits Source A"
  choose(tab, "Download a backup")
  other = open_tab("/", browser: "laptop")
  open_backup_in(other, tab.downloads()[0].body)
  expect headline(other) == "1 of 159 fits Source A"
  other.click("Use this: person, last year")
  expect other.value("Story").contains("The new person kept")
  expect headline(other) == "6 of 159 fit Source A"
}

test "her phrase for a gender can be changed and removed" {
  tab = add_bride()
  tab.click("Change bride")
  expect tab.is_checked("A woman")
  tab.click("A man")
  tab.click("Save")
  expect headline(tab) == "2 of 159 fit Source A"
  tab.click("Remove bride")
  expect headline(tab) == "3 of 159 fit Source A"
}

test "she can say that selected words give a gender, unless they're built in" {
  tab = open_tab("/")
  tab.type("Story", "A packer is the groom.")
  tab.click("About Source A")
  select_words(tab, "the groom")
  tab.click("say what it means")
  tab.type("Column", "Gender")
  tab.click("A man")
  tab.type("Phrase", "the Mother")
  expect tab.is_disabled("Save")
    and tab.is_visible("That word is built in, and always means a woman.")
  tab.type("Phrase", "the groom")
  tab.click("Save")
  expect headline(tab) == "47 of 159 fit Source A"
}

test "a kind outranks a phrase with its name, which says so, until the kind goes" {
  tab = open_tab("/")
  tab.click("Head counts")
  tab.click("Add a row")
  for (column, text) in [
    ("Role", "supervisor"), ("Department", "dry goods"), ("Joined", "years ago"), ("Women", "1"),
    ("Men", "1"),
  ] {
    tab.type("{column}, row 14", text)
  }

  tab.click("Your story")
  tab.type("Story", "A supervisor saw the logs.")
  tab.click("About Source A")
  expect headline(tab) == "2 of 161 fit Source A" and tab.is_visible("Too few people fit")
  tab.click("Wording")
  expect tab.texts(css(".wording-tab li"))[0]
    == "supervisor now means only the kind “supervisor”, and not manager or shift lead 2 people"
  tab.click("Head counts")
  tab.click("Remove row 14")
  expect headline(tab) == "33 of 159 fit Source A"
  tab.click("Wording")
  expect tab.texts(css(".wording-tab li"))[0] == "supervisor manager or shift lead 33 people"
}
