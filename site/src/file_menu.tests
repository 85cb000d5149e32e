import test_tabs { css, open_tab }
import ./page_helpers { choose, headline, open_backup_in }

with test_tabs

test "a story can be taken from a blank page to a rewording" {
  tab = open_tab("/")
  tab.click("Start your own")
  expect tab.value("Story") == "" and tab.is_visible("No head counts yet")
  tab.click("Enter head counts")
  for (row, role, women, men) in [(1, "Surgeons", "2", "9"), (2, "nurse", "30", "4")] {
    tab.click("Add a row")
    tab.type("Role, row {row}", role)
    tab.type("Women, row {row}", women)
    tab.type("Men, row {row}", men)
  }

  tab.click("Your story")
  tab.type("Story", "A surgeon said her pager failed.")
  tab.click("About Source A")
  expect headline(tab) == "2 of 45 fit Source A"
  expect tab.texts(css(".suggestions .count b")) == ["32", "11"]
  tab.click("Use this: the source’s")
  expect tab.value("Story") == "A surgeon said the source’s pager failed."
}

test "a copy has just the text, and repeats any warning" {
  tab = open_tab("/")
  tab.click("Copy the story")
  expect tab.copied() == tab.value("Story")
  expect tab.has_text(css(".toasts"), "still a warning for Source A.")
}

test "work isn't replaced without a yes" {
  tab = open_tab("/")
  tab.type("Story", "Mine.")
  choose(tab, "Start a new story")
  tab.click("Cancel")
  expect tab.value("Story") == "Mine."
  choose(tab, "Start a new story")
  tab.click("Replace")
  expect tab.value("Story") == ""
}

test "a backup opens in another browser" {
  tab = open_tab("/")
  tab.click("Use this: an employee")
  choose(tab, "Download a backup")
  other = open_tab("/", browser: "laptop")
  open_backup_in(other, tab.downloads()[0].body)
  expect other.value("Story") == tab.value("Story") and headline(other) == "13 of 159 fit Source A"
}

test "a file that isn't a backup changes nothing" {
  tab = open_tab("/")
  open_backup_in(tab, "[1, 2]")
  expect tab.has_text(css(".toasts"), "isn’t a backup")
    and headline(tab) == "1 of 159 fits Source A"
}

test "erasing leaves nothing in the browser, in another tab or in Undo" {
  (tab, other) = (open_tab("/"), open_tab("/"))
  tab.store(:local, "notebook.unread", "An older secret")
  tab.type("Story", "A secret.")
  choose(tab, "Erase from this browser…")
  tab.click("Erase")
  expect tab.stored_keys(:local).is_empty() and tab.stored_keys(:session).is_empty()
  for each_tab in [tab, other] {
    expect each_tab.is_disabled("Undo") and not each_tab.value("Story").contains("secret")
  }
}
