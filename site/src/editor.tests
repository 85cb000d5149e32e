import test_tabs { BrowserTab, css, open_tab, wait }
import ./page_helpers { headline, put_caret_before, select_paragraph, select_words }

with test_tabs

test "the highlights hold the story's text, and mark what's counted and what isn't" {
  tab = open_tab("/")
  expect tab.texts(css(".highlights")) == [tab.value("Story").replace("\n\n", " ")]
  expect tab.texts(css(".highlights .detail.tint-0"))
    == ["manager", "She", "manager", "last spring"]
  expect tab.texts(css(".highlights .detail.tint-1")) == ["driver", "he"]
  expect tab.texts(css(".highlights .loose")) == ["driver", "years ago"]
  expect tab.is_disabled("About Source A")
}

test "the crowd shrinks as she writes, with a pronoun in a new paragraph too" {
  tab = open_tab("/")
  tab.type("Story", "A packer spoke")
  expect headline(tab) == "159 of 159 fit Source A" and tab.is_visible("Nothing counted yet")
  expect tab.is_visible("The head counts are still the example’s.")
  tab.click("About Source A")
  expect headline(tab) == "92 of 159 fit Source A"
  tab.paste("Story", " in cold storage.")
  expect headline(tab) == "45 of 159 fit Source A"
  tab.paste("Story", "\n\nShe left.")
  expect headline(tab) == "21 of 159 fit Source A"
  expect tab.texts(css(".unsure")) == ["Up to 1 more might fit, but your head counts don’t say."]
}

test "a second press unlinks the sentence" {
  tab = open_tab("/")
  put_caret_before(tab, "other work")
  tab.click("About Source B")
  expect headline(tab) == "13 of 159 fit Source B"
  expect tab.attribute("About Source B", "aria-pressed") == "true"
  tab.click("About Source B")
  expect headline(tab) == "29 of 159 fit Source B"
}

test "selected words can be said to be about someone else, after text that isn't ASCII" {
  tab = open_tab("/")
  tab.type("Story", "“Café,” a packer told the manager.")
  tab.click("About Source A")
  expect tab.is_visible("Nobody is known to fit")
  select_words(tab, "manager")
  expect tab.is_visible("These words are about")
  tab.click("About Someone else")
  expect tab.texts(css(".highlights .someone-else")) == ["manager"]
  expect tab.texts(css(".highlights .linked")) == ["“Café,” a", "packer", "told the", "."]
  expect headline(tab) == "92 of 159 fit Source A"
}

test "a draft with its paragraphs in another order keeps its links, and is undone at once" {
  for order in [[1, 6, 2, 3, 4, 5, 7], [1, 4, 2, 3, 5, 6, 7], [1, 2, 3, 4, 6, 5, 7]] {
    tab = open_tab("/", browser: "browser {order[1]}")
    original = tab.value("Story")
    paragraphs = original.split_text("\n\n")
    marks = tab.texts(css(".highlights .linked"))
    tab.press_in("Story", "ctrl+a")
    tab.paste("Story", order.map(number => paragraphs[number - 1]).join("\n\n"))
    expect tab.texts(css(".sources .source")) == ["Source A 1", "Source B 29"]
    expect tab.is_visible("This points to one person")
    expect tab.texts(css(".highlights .linked")).sorted() == marks.sorted()
    expect tab.texts(css(".highlights .someone-else")) == [paragraphs[4]]

    tab.click("Undo")
    expect tab.value("Story") == original and tab.texts(css(".highlights .linked")) == marks
    expect tab.texts(css(".highlights .someone-else")) == [paragraphs[4]]
  }
}

test "a sentence that's pasted over someone else's passage is asked about" {
  tab = open_tab("/")
  paragraphs = tab.value("Story").split_text("\n\n")
  select_paragraph(tab, 6)
  tab.press("backspace")
  select_paragraph(tab, 5)
  tab.paste("Story", "The manager started last spring.")
  expect tab.value("Story").split_text("\n\n")[4..6] == ["The manager started last spring.", ""]
  expect tab.count(css(".highlights .someone-else")) == 0
  expect tab.texts(css(".question p")) == ["The manager started last spring.", paragraphs[6]]
  expect headline(tab) == "6 of 159 fit Source A"
  tab.click(css(".question:first-of-type button", text: "Source A"))
  expect headline(tab) == "1 of 159 fits Source A"
}

test "what's put over someone else's passage isn't marked, even if it begins the same way" {
  tab = open_tab("/")
  tab.type("Story", "A man spoke.")
  tab.click("About Someone else")
  expect tab.texts(css(".highlights .someone-else")) == ["A man spoke."]
  tab.press_in("Story", "ctrl+a")
  tab.paste("Story", "A manager spoke.")
  expect tab.texts(css(".highlights .loose")) == ["manager"]

  tab.click("About Someone else")
  tab.type("Story", "A driver spoke.")
  expect tab.count(css(".highlights .someone-else")) == 0
}

test "typing over someone else's paragraph starts afresh, after text that isn't ASCII" {
  tab = open_tab("/")
  select_paragraph(tab, 5)
  for key in ["A", "s"] { tab.press(key) }
  expect tab.value("Story").split_text("\n\n")[4] == "As"
  expect tab.count(css(".highlights .someone-else")) == 0
}

test "a passage that's cut keeps its link, though other words are deleted before it's pasted" {
  tab = open_tab("/")
  passage = tab.value("Story").split_text("\n\n")[5]
  select_paragraph(tab, 6)
  tab.press("ctrl+x")
  select_words(tab, "other work")
  tab.press("backspace")
  for key in ["ctrl+end", "enter"] { tab.press(key) }
  tab.paste("Story", passage)
  expect headline(tab) == "1 of 159 fits Source A"
}

type Meanwhile =
  | nothing
  | typing
  | deleting
  | replacing
  | deleting_and_undoing
  | deleting_and_pasting

fn do_at_the_end(tab: BrowserTab, meanwhile: Meanwhile) {
  select_words(tab, "other work")
  if meanwhile is :deleting | :deleting_and_undoing | :deleting_and_pasting {
    tab.press("backspace")
  }

  match meanwhile {
    :nothing | :deleting => {}
    :typing => tab.press("x")
    :replacing => tab.paste("Story", "a job in town")
    :deleting_and_undoing => tab.press("ctrl+z")
    :deleting_and_pasting => tab.paste("Story", "other work")
  }
}

test "what was last cut gets its link back, whatever is done before it's pasted" {
  set_time_limit(120s)
  tab = open_tab("/")
  passage = tab.value("Story").split_text("\n\n")[5]
  select_paragraph(tab, 6)
  tab.press("ctrl+x")
  wait(2s)
  do_at_the_end(tab, each(Meanwhile.all))
  for key in ["ctrl+end", "enter"] { tab.press(key) }
  tab.paste("Story", passage)
  expect headline(tab) == "1 of 159 fits Source A"
}

test "a passage that's deleted and pasted back gets its link, even after something else was cut" {
  tab = open_tab("/")
  passage = tab.value("Story").split_text("\n\n")[5]
  select_words(tab, "other work")
  tab.press("ctrl+x")
  select_paragraph(tab, 6)
  tab.press("backspace")
  for key in ["ctrl+end", "enter"] { tab.press(key) }
  tab.paste("Story", passage)
  expect headline(tab) == "1 of 159 fits Source A"
}
