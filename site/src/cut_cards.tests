// The cards that cut a detail, as the page shows and applies them.
import test_tabs { BrowserTab, css }
import ./helpers { about_a, infirmary }
import ./page_helpers { card_counts, counts, open_book }

with test_tabs

fn open_draft(text: Str) -> BrowserTab { open_book(infirmary(about_a(text))) }

// Uses the card that shows a count, and returns the draft that it leaves.
fn use_card(tab: BrowserTab, count: Str) -> Text {
  place = card_counts(tab).find(count) else panic("no card shows {count}")
  tab.click(css(".suggestions li:nth-of-type({place + 1}) button"))
  expect counts(tab) == ["Source A {count}"]
  tab.value("Story")
}

test "a card strikes out the preposition that it cuts, and one Undo gives it all back" {
  text = "A nurse in oncology said she saw the charts."
  tab = open_draft(text)
  expect counts(tab) == ["Source A 2"] and card_counts(tab) == ["13", "6"]
  expect tab.texts(css(".suggestions del")) == ["in oncology", "A nurse"]
  expect tab.texts(css(".suggestions .changes")) == ["in oncology cut", "A nurse An employee"]
  marked = tab.texts(css(".highlights .linked"))
  expect use_card(tab, "13") == "A nurse said she saw the charts."
  tab.click("Undo")
  expect tab.value("Story") == text and counts(tab) == ["Source A 2"]
  expect tab.texts(css(".highlights .linked")) == marked and marked.join(" ") == text
  expect use_card(tab, "6") == "An employee in oncology said she saw the charts."
}

test "the article after the preposition goes with it" {
  tab = open_draft("A nurse on the night shift said she saw the charts.")
  expect counts(tab) == ["Source A 2"] and tab.is_visible(css("del", text: "on the night shift"))
  expect use_card(tab, "13") == "A nurse said she saw the charts."
}

test "a cut that began the sentence takes its comma, and the next word gets the capital" {
  (opening, count) = each(("In oncology", 3), ("Last spring", 4))
  tab = open_draft("{opening}, a nurse saw the charts.")
  expect counts(tab) == ["Source A {count}"]
  expect tab.is_visible("Use this: cut {opening}")
    and tab.texts(css(".suggestions del")).has(opening)
  expect use_card(tab, "17") == "A nurse saw the charts."
}

test "the commas or brackets that only set a detail apart go with it" {
  tab = open_draft(
    each(
      "The nurse, in oncology, saw the charts.",
      "The nurse (in oncology) saw the charts.",
      "The nurse saw the charts, in oncology.",
    )
  )
  expect counts(tab) == ["Source A 3"] and use_card(tab, "17") == "The nurse saw the charts."
}

test "a comma that's still needed stays" {
  tab = open_draft("Two nurses in oncology, both worried, saw the charts.")
  expect use_card(tab, "17") == "Two nurses, both worried, saw the charts."
}

test "the preposition stays if the detail describes the next word" {
  (text, left) = each(
    ("A nurse from the oncology ward saw the charts.", "A nurse from the ward saw the charts."),
    ("One of the oncology nurses saw the charts.", "One of the nurses saw the charts."),
  )
  tab = open_draft(text)
  expect tab.texts(css(".suggestions .changes"))[0] == "oncology cut"
  expect use_card(tab, "17") == left
}

test "cuts that are side by side are tidied as one" {
  tab = open_draft("A nurse in oncology since 2019 saw the charts.")
  tab.type("Limit", "15")
  tab.press("enter")
  expect counts(tab) == ["Source A 1"] and card_counts(tab) == ["24", "17"]
  expect tab.texts(css(".suggestions .changes"))
    == ["A nurse An employee in oncology cut", "in oncology cut since 2019 cut"]
  expect use_card(tab, "17") == "A nurse saw the charts."
  tab.click("Undo")
  expect use_card(tab, "24") == "An employee since 2019 saw the charts."
}

test "a card strikes out only the draft's words, where a cut comes just before a new word" {
  tab = open_draft("An oncology nurse saw it.")
  tab.type("Limit", "20")
  tab.press("enter")
  expect counts(tab) == ["Source A 3"] and card_counts(tab) == ["28"]
  expect tab.texts(css(".suggestions del")) == ["oncology", "nurse"]
  expect tab.texts(css(".suggestions .changes")) == ["oncology cut nurse employee"]
  expect use_card(tab, "28") == "An employee saw it."
}

test "a card lists the article that a cut changes, but not the word that it moves up" {
  tab = open_draft("A female oncology nurse saw it.")
  tab.type("Limit", "25")
  tab.press("enter")
  expect counts(tab) == ["Source A 2"] and card_counts(tab) == ["28"]
  expect tab.texts(css(".suggestions .changes p"))
    == ["A female An", "oncology cut", "nurse employee"]
  expect use_card(tab, "28") == "An employee saw it."
}

test "in a quotation, a gap replaces the detail alone" {
  tab = open_draft("“I was in oncology,” the nurse said.")
  expect counts(tab) == ["Source A 3"]
  expect use_card(tab, "17") == "“I was in […],” the nurse said."
}
