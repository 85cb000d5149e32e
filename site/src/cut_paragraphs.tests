// What becomes of a lightly edited sentence when a pasted draft cuts or adds text around it.
import test_tabs { css, open_tab }
import ./helpers { passages, source_a, source_b }
import ./page_helpers { counts, paste_draft, questions, select_paragraph }
import ./pasting_helpers { in_order, paragraph, redrafted, sample }

test "an edited paragraph doesn't take the link of the one that's cut before it" with test_tabs {
  draft = in_order([1, 2, 3, 4, 5, 7]).replace("other work", "a new job")
  expect passages(redrafted(sample, draft), source_a) == [paragraph(2)]
  tab = open_tab("/")
  paste_draft(tab, draft)
  expect not tab.texts(css(".highlights .linked")).has("The")
  expect counts(tab) == ["Source A 6", "Source B 29"]
}

test "someone else's edited paragraph is still all theirs after a source's is cut" {
  (part, text) = ("spokesman said", "spokesman told us")
  revised = redrafted(sample, in_order([1, 2, 3, 5, 6, 7]).replace(part, text))
  expect passages(revised, :someone_else) == [paragraph(5).replace(part, text)]
  expect passages(revised, source_b).is_empty()
}

test "a source's edited paragraph is still all theirs after an unlinked one is cut" with test_tabs {
  declined = "The manager of the depot declined to comment."
  tab = open_tab("/")
  select_paragraph(tab, 5)
  tab.press("right")
  tab.paste("Story", "\n\n{declined}")
  expect questions(tab) == [declined, paragraph(7)]

  paste_draft(tab, sample.text.replace("got no reply", "heard nothing"))
  expect tab.texts(css(".highlights .linked.tint-0"))[3..] == [
    "The",
    "manager",
    ", who joined",
    "last spring",
    ", raised the matter twice in writing and heard nothing.",
  ]
  expect counts(tab) == ["Source A 1", "Source B 29"] and questions(tab) == [paragraph(7)]
}
