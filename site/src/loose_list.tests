import test_tabs { css, open_tab }
import ./page_helpers { headline }

with test_tabs

test "a sentence with uncounted details is linked in one press" {
  tab = open_tab("/")
  expect tab.texts(css(".question p"))
    == ["The driver, who was hired years ago, is now looking for other work."]
  tab.click("Show Source B, crowd of 29")
  expect tab.texts(css(".uncounted"))
    == ["This leaves out 2 details that you haven’t linked to anyone."]
  tab.click(css(".question button", text: "Source B"))
  expect tab.count(css(".uncounted")) == 0
  expect headline(tab) == "13 of 159 fit Source B" and tab.count(css(".question")) == 0
}

test "saying that loose words are about someone else keeps a pronoun in their sentence" {
  tab = open_tab("/")
  tab.type("Story", "A manager spoke.")
  tab.click("About Source A")
  tab.paste("Story", "\nShe blamed a driver.")
  tab.click(css(".question button", text: "Someone else"))
  expect headline(tab) == "6 of 159 fit Source A" and tab.count(css(".question")) == 0
}
