import ./cuts
import ./helpers { span_of }
import ./story { Story }

fn replaced(text: Str, part: Str, phrase: Str) -> Text {
  var story = Story(text)
  span = span_of(text, part)
  story.apply(
    if phrase.is_empty() {
      cuts.cut(text, span, [], false, none).splice()
    } else {
      replace(text, span, phrase)
    }
  )
  story.text
}

test "the article and the capital suit the new phrase" {
  expect replaced("said a manager.", "manager", "employee") == "said an employee."
  expect replaced("No. An aide left.", "aide", "union member") == "No. A union member left."
  expect replaced("So a nurse left.", "nurse", "HR officer") == "So an HR officer left."
  expect replaced("Managers left.", "Managers", "employees") == "Employees left."
  expect replaced("the Wing A nurse", "nurse", "aide") == "the Wing A aide"
  expect replaced("the Alaska nurse", "nurse", "aide") == "the Alaska aide"
}

test "a cut leaves no stray space" {
  expect replaced("who joined last spring, said", "last spring", "") == "who joined, said"
  expect replaced("said a female engineer", "female", "") == "said an engineer"
  expect replaced("Female nurses left.", "Female", "") == "Nurses left."
  expect replaced("Female ﬁreﬁghters left.", "Female", "") == "Fireﬁghters left."
}

test "a change in a quotation is bracketed, once" {
  expect replaced("“As a manager, I knew.”", "manager", "employee") == "“As [an employee], I knew.”"
  expect replaced("“As [a boss], I knew.”", "boss", "employee") == "“As [an employee], I knew.”"
  expect replaced("“I came last fall.”", "last fall", "") == "“I came […].”"
}

test "a change is bracketed in single quotes, and in a quotation inside another" {
  expect replaced("‘As a manager, I knew.’", "manager", "employee") == "‘As [an employee], I knew.’"
  expect replaced("“I’m \"the manager\" here.”", "manager", "employee")
    == "“I’m \"the [employee]\" here.”"
}

fn neutral_for(text: Str, word: GenderedWord) -> Text {
  neutral(text, span_of(text, word.name), word)
}

expect neutral_for("took her badge", :her) == "the source’s"
expect neutral_for("told her to go", :her) == "the source"
expect neutral_for("told her.", :her) == "the source"
expect neutral_for("said she’d go", :she) == "they"
