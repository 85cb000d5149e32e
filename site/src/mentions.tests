import ./helpers { hospital }
import ./workplace { Column, Row }

fn found_in(text: Str) -> List<Text> {
  find(text, hospital()).map(mention => "{mention.span.of(text)}={mention.detail.kinds.join("+")}")
}

test "kinds, wordings and gendered words are found in order" {
  expect found_in("Last year, one of the Managers’ aides said he’d quit.")
    == ["Last year=last fall+last spring", "Managers=manager", "he=man"]
}

test "only whole words count" {
  expect found_in("The shed had other nurseries, and management.").is_empty()
}

test "the longest phrase wins" {
  expect found_in("an assistant-manager") == ["assistant-manager=assistant manager"]
}

test "a phrase can cross a line, but not the end of a sentence" {
  expect found_in("last\nspring") == ["last\nspring=last spring"]
  expect found_in("It came last. Spring was over.").is_empty()
}

test "IT isn't it" { expect found_in("It is in IT, isn't it?") == ["IT=it"] }

test "each pronoun is found as one, with its gender" {
  found = find("She, her, hers, herself, a woman. He, him, HIS, himself, a man.", hospital())
  expect found.map(it => it.detail.kinds.join("+")).join(" ")
    == "woman woman woman woman woman man man man man man"
  expect found.map(it => it.is_pronoun())
    == [true, true, true, true, false, true, true, true, true, false]
}

test "what stands in for a gendered word gives no detail itself" {
  for word in GenderedWord.all { expect found_in(word.neutral).is_empty() }
}

// The words that are found in a text, at a workplace with just these kinds of staff.
fn found_among(kinds: [Text], text: Str) -> List<Text> {
  var place = Workplace {}
  role = place.add_column(Column { name: "Role" })
  for kind in kinds { place.set_kind(place.add_row(Row { women: 1 }), role, kind) }
  find(text, place).map(mention => Text(mention.span.of(text)))
}

test "a kind is found whether it's the table or the story that has its plural" {
  expect found_among(["salesperson"], "one of two salespeople") == ["salespeople"]
  expect found_among(["Midwives"], "said a midwife") == ["midwife"]
  expect found_among(["RNs"], "said an RN") == ["RN"]
}

test "a gendered word is found in the plural" {
  expect found_in("one of two mothers there") == ["mothers=woman"]
}

const nouns: List<(Text, Text)> = [
  ("nurse", "nurses"),
  ("boss", "bosses"),
  ("deputy", "deputies"),
  ("foreman", "foremen"),
  ("salesperson", "salespeople"),
  ("delivery person", "delivery people"),
  ("midwife", "midwives"),
  ("schoolchild", "schoolchildren"),
  ("north campus", "north campuses"),
  ("bus", "buses"),
  ("RN", "RNs"),
  ("senior VP", "senior VPs"),
  ("CEO", "CEOs"),
]

test "either number of a noun finds both, and the plural that a rewording would write" {
  (one, several) = each(nouns)
  kind = each(one, several)
  said = each(one, several, words.plural(one))
  expect found_among([kind], "It was the {said} there.") == [said]
}

test "each gendered noun gives the same gender in the plural" {
  for word in GenderedWord.all {
    is_noun = not word.is_pronoun and word.neutral is not "" | "Mx" | "parental" | "people"
    if not is_noun or word.name.ends_with("s") or word.name.ends_with("men") { continue }
    several = words.plural(word.name).replace("mans", "men")
    expect found_in(several) == ["{several}={word.gender.name}"]
  }
}

test "the plural of initials isn't found in an ordinary word" {
  expect found_among(["WA", "level I", "IT", "DOs"], "Its level is what it was, so do.").is_empty()
}

test "a kind that's entered as it would begin a sentence is found in the middle of one" {
  expect found_among(["A manager"], "said a manager. The manager left.") == ["manager", "manager"]
}

test "a kind is found whichever article it's entered with, and whichever the story has" {
  kind = each("", "a ", "A ", "an ", "An ", "the ", "The ") + each("nurse", "Night nurse")
  said = each("A", "a", "the", "one")
  expect found_among([kind, "clerk"], "So {said} night nurse said.").size == 1
}

test "a letter that tells two kinds apart is part of the name" {
  expect found_among(["A wing", "B wing"], "In a wing near A wing, or B wing.")
    == ["A wing", "B wing"]
}

test "words on each side of a comma aren't read as one phrase" {
  expect found_among(["assistant", "assistant manager"], "It was an assistant, managers said.")
    == ["assistant"]
}

const assistants: List<Text> = ["assistant", "manager", "assistant manager"]

test "a clause that's added beside a detail doesn't change it" {
  gap = each(", ", ",” ", "; ", ": ", " (", ") ", "—", " — ", ". ", "? ", "\n\n")
  expect found_among(assistants, "an assistant{gap}managers say") == ["assistant", "managers"]
}

test "a phrase is still found across what joins words, or a pause that it has itself" {
  joined = "assistant{each(" ", "  ", "-", "–", "/", "\n", "\u{a0}")}manager"
  expect found_among(assistants, joined) == [joined]
  for said in ["director, finance", "director (finance", "director finance"] {
    expect found_among(["director, finance"], said) == [said]
  }

  expect found_among(["director, finance"], "a director. Finance").is_empty()
  expect found_among(["6:30 shift"], "the 6:30 shift") == ["6:30 shift"]
}
