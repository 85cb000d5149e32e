import test_tabs { css, open_tab, role }
import ./helpers { infirmary }
import ./page_helpers { card_counts, counts, enter, headline, open_book, write_for_a }
import ./story { Story }

with test_tabs

test "the example opens on the manager's shrinking crowd" {
  tab = open_tab("/")
  expect tab.texts(css(".headline")) == ["1 of 159 fits Source A"]
  expect tab.texts(css(".steps li"))
    == ["Everyone there 159", "manager Role, 2 times 14", "She Gender 6", "last spring Joined 1"]
  expect tab.is_visible("This points to one person")
  expect tab.count(css(".person")) == 159
  expect tab.count(css(".person.fits")) == 1 and tab.count(css(".person.partly-fits")) == 13
  expect tab.has_text(css("figcaption"), "Pale ones fit the first detail but not all")
}

test "README.md's first story runs as it's shown" {
  set_time_limit(120s)
  tab = open_tab("/")
  for label in ["Start your own", "Head counts"] { tab.click(label) }
  for i, cells in [
    ["nurse", "oncology", "2", "1"],
    ["nurse", "intensive care", "9", "3"],
    ["porter", "oncology", "4", "7"],
  ] {
    tab.click("Add a row")
    for j, column in ["Role", "Department", "Women", "Men"] {
      enter(tab, "{column}, row {i + 1}", cells[j])
    }
  }

  tab.click("Your story")
  write_for_a(tab, "A nurse in oncology saw the charts.")
  expect headline(tab) == "3 of 26 fit Source A" and tab.is_visible("Too few people fit")
  expect tab.value("Limit") == "5" and card_counts(tab) == ["15", "14"]
  tab.click("Use this: cut in oncology")
  expect tab.value("Story") == "A nurse saw the charts." and counts(tab) == ["Source A 15"]
}

test "each source has its own count and limit, and a count at the limit is a warning" {
  tab = open_tab("/")
  expect tab.texts(css(".sources .source")) == ["Source A 1", "Source B 29"]
  tab.click("Show Source B, crowd of 29")
  expect tab.count(css(".person.fits")) == 29
  expect tab.is_visible("Above your limit, on these details")

  tab.type("Limit", "29")
  tab.press("enter")
  expect tab.is_visible("Too few people fit")
  tab.click("Show Source A, crowd of 1")
  expect tab.value("Limit") == "5"
}

test "a limit of zero is refused, so the warning can't be turned off" {
  tab = open_tab("/")
  tab.type("Limit", "0")
  tab.click(role(:heading, "Unnamed"))
  expect tab.value("Limit") == "5" and tab.is_visible("This points to one person")
}

test "a new source starts with everyone, and takes nothing from the others" {
  tab = open_tab("/")
  tab.click("Add a source")
  expect headline(tab) == "159 of 159 fit Source C"
  tab.click(css(".question button", text: "Source C"))
  expect tab.texts(css(".sources .source")) == ["Source A 1", "Source B 29", "Source C 15"]
}

test "the sources stop at Z, and a removed one's letter is used again" {
  set_time_limit(120s)
  everyone = "ABCDEFGHIJKLMNOPQRSTUVWXYZ".char_list().map(letter => "Source {letter} 28")
  tab = open_book(infirmary(Story("")))
  for _ in 0..25 { tab.click("Add a source") }
  expect counts(tab) == everyone and tab.is_disabled("Add a source")
  for label in ["Show Source C, crowd of 28", "Remove Source C", "Remove"] { tab.click(label) }
  expect counts(tab) == everyone[..2] + everyone[3..] and not tab.is_disabled("Add a source")
  tab.click("Add a source")
  expect counts(tab) == everyone and tab.is_disabled("Add a source")
}

test "a removed source's details are asked about again" {
  tab = open_tab("/")
  tab.click("Remove Source A")
  tab.click("Cancel")
  expect headline(tab) == "1 of 159 fits Source A"
  tab.click("Remove Source A")
  tab.click("Remove")
  expect tab.texts(css(".sources .source")) == ["Source B 29"]
  expect tab.count(css(".question")) == 3 and tab.is_visible("And 1 more.")
}

test "a detail leads to each of its places in the story, from any pane" {
  tab = open_tab("/")
  tab.click("Head counts")
  tab.click("Find She in the story")
  expect tab.is_focused("Story") and tab.texts(css(".highlights .target")) == ["She"]
  tab.click("About Someone else")
  expect headline(tab) == "3 of 159 fit Source A"

  for _ in 0..2 { tab.click("Find manager in the story") }
  tab.paste("Story", "employee")
  expect tab.value("Story").contains("The employee, who joined")
}

test "the bars, the ring and the warning signs follow the counts and the limit" {
  tab = open_tab("/")
  widths = tab.bounding_boxes(css(".steps i")).map(bar => bar.width)
  expect widths.map(width => (width / widths[0] * 159.0).round()) == [159.0, 14.0, 6.0, 1.0]
  expect tab.texts(css(".sources .is-warning")) == ["1"]

  small_ring = tab.attribute(css(".ring"), "r")?.to_float() else panic("the ring has a radius")
  tab.type("Limit", "20")
  tab.press("enter")
  large_ring = tab.attribute(css(".ring"), "r")?.to_float() else panic("the ring has a radius")

  // Four times the people need twice the radius.
  expect (large_ring / small_ring).to_fixed(2) == "2.00"

  tab.type("Limit", "6")
  tab.press("enter")
  expect tab.texts(css(".steps .is-low b")) == ["6", "1"]
}

// ../reassurance.stet covers the page's own words, and this adds those of Stet's widgets.
test "no screen says that a source is safe, even with everyone in the crowd" {
  tab = open_tab("/")
  always(
    () => not tab.screen().lower_ascii().contains("safe"),
    () => {
      tab.click("Use this: an employee")
      expect tab.is_visible("Above your limit, on these details")
      tab.click("Copy the story")
      expect tab.is_visible("Copied the text alone.")
      tab.click("Add a source")
      expect headline(tab) == "159 of 159 fit Source C"
      for label in ["Head counts", "Wording", "Add a phrase to Role", "Cancel", "More"] {
        tab.click(label)
      }

      tab.click("Erase from this browser…")
      expect tab.screen().contains("Erase everything?")
    },
  )
}

test "the whole page is marked as not to be translated, on every visit" {
  tab = open_tab("/")
  for _ in 0..2 {
    expect tab.attribute(css("html"), "translate") == "no"
    expect tab.count(css("[translate]:not([translate=no])")) == 0
    tab.type("Story", "A secret.")
    tab.reload()
  }
}
