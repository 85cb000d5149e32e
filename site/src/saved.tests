import test_tabs { css, open_blank_tab, open_tab, wait }
import ./page_helpers { headline, put_caret_before }

with test_tabs

test "a rewording can be undone and redone" {
  tab = open_tab("/")
  original = tab.value("Story")
  expect tab.is_disabled("Undo")
  tab.click("Use this: an employee")
  tab.click("Undo")
  expect tab.value("Story") == original and headline(tab) == "1 of 159 fits Source A"
  tab.press("ctrl+shift+z")
  expect tab.value("Story").contains("said an employee, who")
    and headline(tab) == "13 of 159 fit Source A"
}

test "a burst of typing is undone at once, and the caret stays there" {
  tab = open_tab("/")
  put_caret_before(tab, "work.")
  tab.press("a")
  wait(2s)
  for key in ["b", "c"] { tab.press(key) }
  tab.press("ctrl+z")
  tab.press("x")
  expect tab.value("Story").ends_with("other axwork.")
}

test "the story and its links are there after a reload" {
  tab = open_tab("/")
  tab.type("Story", "A packer spoke.")
  tab.click("About Source A")
  tab.reload()
  expect tab.value("Story") == "A packer spoke." and headline(tab) == "92 of 159 fit Source A"
}

test "two tabs share the story, and one can't undo the other's work" {
  (first, second) = (open_tab("/"), open_tab("/"))
  first.click("Use this: an employee")
  expect headline(second) == "13 of 159 fit Source A"
  second.click(css(".question button", text: "Source B"))
  expect first.is_disabled("Undo") and first.count(css(".question")) == 0
}

test "she can go on writing when the browser won't save" {
  tab = open_tab("/")
  tab.set_storage_full(true)
  tab.type("Story", "A packer spoke.")
  tab.click("About Source A")
  expect tab.value("Story") == "A packer spoke." and headline(tab) == "92 of 159 fit Source A"
}

test "saved text that's damaged doesn't break the page" {
  tab = open_blank_tab()
  link = `{"span":{"start":0,"end":99},"subject":"someone_else"}`
  tab.store(
    :local,
    "notebook",
    `{"story":{"text":"é","links":[` + link + `]},"workplace":{},"limits":[]}`,
  )
  tab.visit("/")
  expect headline(tab) == "1 of 159 fits Source A"
}
