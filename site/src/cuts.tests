import ./clues
import ./crowd { Topic }
import ./helpers { about_a, infirmary, linked, passages, source_a, source_b }
import ./rewording { Reworded }
import ./story { Story }
import ./workplace { Wording }

const role = Topic.column(1)
const department = Topic.column(2)
const joined = Topic.column(3)

fn staff() -> Workplace { infirmary(Story("")).workplace }

// Says nothing of Source A under these topics.
fn without(story: Story, topics: [Topic], place: Workplace) -> Reworded {
  plan = topics.filter_map(topic => rewording.options(place, topic).last())
  rewording.apply(story, place, clues.about(story, mentions.find(story.text, place), 0), plan)
}

fn tidied(text: Str) -> Text {
  without(about_a(text), [department, joined], staff()).story.text
}

test "each of the seven prepositions goes, with any \"the\"" {
  lead = each("in", "on", "at", "from", "of", "with", "since", "IN") + each(" ", " the ", "\nthe\n")
  after = without(about_a("A nurse {lead}oncology spoke."), [department], staff())
  expect after.story.text == "A nurse spoke."
  expect after.changes.map(it => (it.before, it.after)) == [("{lead}oncology", "")]
}

test "no other word is taken for one" {
  lead = each("for", "for the", "the", "within", "at check-in", "in,", "in their", "breathe")
  expect tidied("A nurse {lead} oncology spoke.") == "A nurse {lead} spoke."
}

test "the preposition stays if the space after it is a thin one" {
  expect tidied("A nurse in\u{2009}oncology spoke.") == "A nurse in\u{2009} spoke."
}

test "a preposition isn't taken from another paragraph, or from another detail" {
  expect tidied("What went on\n\nOncology closed.") == "What went on\n\nClosed."
  var place = staff()
  place.set_wording(role, Wording { phrase: "head of", kinds: ["nurse"] })
  story = about_a("The head of oncology spoke.")
  expect without(story, [department], place).story.text == "The head of spoke."
  expect without(story, [role, department], place).story.text == "The employee spoke."
}

test "it stays before each of the nouns, and before any phrase of the first column" {
  var place = staff()
  place.set_wording(role, Wording { phrase: "care worker", kinds: ["nurse", "porter"] })
  noun = each(
    "ward",
    "unit",
    "team",
    "department",
    "office",
    "staff",
    "Wards",
    "porters",
    "care workers",
    "employees",
  )
  blank = each(" ", "\n")
  expect without(about_a("One of the oncology{blank}{noun} left."), [department], place).story.text
    == "One of the{blank}{noun} left."
}

test "it goes before a word that's only like one, or that's past a stop" {
  var place = staff()
  place.set_wording(role, Wording { phrase: "care worker", kinds: ["nurse", "porter"] })
  rest = each(" cares.", " care about it.", " wardens know.", ". Staff left.", "\n\nStaff left.")
  expect without(about_a("Two in oncology{rest}"), [department], place).story.text == "Two{rest}"
}

test "it stays before a noun that's reworded, or that's someone else" {
  expect without(
    about_a("One of the oncology nurses left."),
    [role, department],
    staff(),
  ).story.text == "One of the employees left."
  story = linked("She told one of the oncology porters.", [
    ("oncology", source_a),
    ("porters", :someone_else),
  ])
  expect without(story, [department], staff()).story.text == "She told one of the porters."
}

test "it stays if the detail is only the start of a word, so that no new sense is made" {
  expect tidied("A nurse in oncology’s lab spoke.") == "A nurse in’s lab spoke."
}

// The commas, brackets and blanks that go, and the capital that follows.
test tidied {
  "It began. In oncology, nurses saw it."    => "It began. Nurses saw it."
  "It began.\n\nIn oncology a nurse saw it." => "It began.\n\nA nurse saw it."
  "A headline\nLast spring, ﬁve saw it."     => "A headline\nFive saw it."
  "(In oncology, a nurse saw it.)"           => "(A nurse saw it.)"
  "(In oncology) élan was lost."             => "Élan was lost."
  "In oncology, “we saw it,” one said."      => "“we saw it,” one said."
  "One saw it, in oncology! So did I."       => "One saw it! So did I."
  "One saw it, in oncology"                  => "One saw it"
  "One saw it, in oncology \n\nSo did I."    => "One saw it\n\nSo did I."
  "One saw it, in oncology\nSo did I."       => "One saw it\nSo did I."
  "“We saw it,” in oncology, one said."      => "“We saw it,” one said."
  "One, (in oncology), saw it."              => "One saw it."
  "One saw it (in oncology)."                => "One saw it."
  "One (a nurse, in oncology) saw it."       => "One (a nurse) saw it."
  "One (in oncology, she says) saw it."      => "One (she says) saw it."
  "One saw it, in oncology; two didn’t."     => "One saw it; two didn’t."
  "One left; in oncology, two stayed."       => "One left; two stayed."
  "An (oncology) nurse saw it."              => "A nurse saw it."
  "One at Acme Inc. (in oncology) saw it."   => "One at Acme Inc. saw it."
  "One  in  oncology  saw it."               => "One saw it."
  "One ( in oncology ) saw it , in 2019 ."   => "One saw it."
  "One\u{a0}in\u{a0}oncology saw it."        => "One saw it."
  "One,in oncology,saw it."                  => "One saw it."
  "One in oncology(a nurse) saw it."         => "One (a nurse) saw it."
}

// Other punctuation stays.
test tidied {
  "Sadly, in oncology one saw it."      => "Sadly, one saw it."
  "When I was in oncology, one saw it." => "When I was, one saw it."
  "One (a nurse in oncology) saw it."   => "One (a nurse) saw it."
  "One in oncology — a nurse — saw it." => "One — a nurse — saw it."
  "One in oncology—a nurse—saw it."     => "One—a nurse—saw it."
}

// A line that's only wrapped doesn't begin a sentence.
test tidied {
  "One\nin oncology saw it."            => "One\nsaw it."
  "One who joined\nlast spring saw it." => "One who joined\nsaw it."
  "One in oncology\nsaw it."            => "One\nsaw it."
  "One,\nin oncology, saw it."          => "One saw it."
  "One\nin oncology, a nurse, saw it."  => "One, a nurse, saw it."
  "In oncology,\none saw it."           => "One saw it."
}

// Cuts that are side by side are tidied as one.
test tidied {
  "In oncology since 2019, one saw it."            => "One saw it."
  "Last spring, in oncology, one saw it."          => "One saw it."
  "One, in oncology since 2019, saw it."           => "One saw it."
  "One, in oncology, since 2019, saw it."          => "One saw it."
  "One, (in oncology), since 2019, saw it."        => "One saw it."
  "One, in oncology last spring, in 2019, saw it." => "One saw it."
  "One in oncology, since 2019, saw it."           => "One saw it."
  "One (in oncology, since 2019) saw it."          => "One saw it."
  "One saw it, in oncology, last spring."          => "One saw it."
  "One from the 2019 oncology team saw it."        => "One from the team saw it."
  "One in oncology with 2019 staff saw it."        => "One with staff saw it."
  "One of an oncology 2019 intake saw it."         => "One of an intake saw it."
  "After I came in 2019, oncology nurses left."    => "After I came, nurses left."
}

// No word leaves a quotation unmarked. Inside her own brackets, a cut is tidied as usual.
test tidied {
  "“One, in oncology, saw it.”"              => "“One, in […], saw it.”"
  "“[A porter in oncology] saw it.”"         => "“[A porter] saw it.”"
  "“[A porter] in oncology saw it.”"         => "“[A porter] in […] saw it.”"
  "[Note: “I [sic] was in oncology.”]"       => "[Note: “I [sic] was in […].”]"
  "[Note: “I was in oncology.”]"             => "[Note: “I was in […].”]"
  "One on the night “shift from hell” left." => "One on the […] from hell” left."
}

test "a noun that's cut too keeps no preposition" {
  var place = staff()
  if edit place.columns.get(1) is some(column) { column.catch_all = "" }
  expect without(about_a("One of the oncology nurses left."), [role, department], place).story.text
    == "One left."
}

test "a cut doesn't change what \"her\" becomes" {
  (text, left) = each(
    ("I told her in oncology things were bad.", "I told the source things were bad."),
    ("I told her, last spring, things were bad.", "I told the source things were bad."),
    ("I told her last spring.", "I told the source."),
    ("I met her oncology team.", "I met the source’s team."),
  )
  expect without(about_a(text), [:gender, department, joined], staff()).story.text == left
}

test "the word that gets the capital keeps exactly its links" {
  text = "In oncology, porters told a nurse."
  subject = each(source_b, :someone_else)
  story = linked(text, [("In oncology, ", source_a), ("a nurse", source_a), ("porters", subject)])
  after = without(story, [department], staff()).story
  expect after.text == "Porters told a nurse."
  expect passages(after, source_a) == ["a nurse"] and passages(after, subject) == ["Porters"]
  expect passages(without(about_a(text), [department], staff()).story, source_a) == [after.text]
}

test "a cut before a word that the card also changes lists only its own words and article" {
  (text, left, listed) = each(
    ("An oncology nurse left.", "An employee left.", "oncology>|nurse>employee"),
    ("A 2019 nurse left.", "An employee left.", "A 2019>An|nurse>employee"),
    ("Oncology nurses left.", "Employees left.", "Oncology>|nurses>employees"),
    ("An oncology 2019 ward shut.", "A ward shut.", "An oncology>A|2019>"),
    ("An oncology ward shut.", "A ward shut.", "An oncology ward>A ward"),
  )
  after = without(about_a(text), [role, department, joined], staff())
  expect after.story.text == left
  expect after.changes.map(it => "{it.before}>{it.after}").join("|") == listed
}

test "a word that's been reworded gets the capital too" {
  after = without(about_a("In oncology, a nurse saw it."), [role, department], staff())
  expect after.story.text == "An employee saw it."
  expect after.changes.map(it => (it.before, it.after))
    == [("In oncology", ""), ("a nurse", "an employee")]
}
