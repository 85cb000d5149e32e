import ./clues
import ./helpers { about_a, hospital, linked, passages, source_a }

fn vaguest(topic: Topic) -> Broadening {
  options(hospital(), topic).last() else panic("every topic can be dropped")
}

fn reworded(story: Story, plan: [Broadening]) -> Reworded {
  apply(story, hospital(), clues.about(story, mentions.find(story.text, hospital()), 0), plan)
}

test "every mention of the source is reworded, and nobody else's" {
  passage = "A female manager, one of two managers, said she hid her badge."
  story = linked("Another manager left. {passage} She quit.", [(passage, source_a)])
  after = reworded(story, [vaguest(:gender), vaguest(:column(1))])
  new_passage = "An employee, one of two employees, said the source hid the source’s badge."
  expect after.story.text == "Another manager left. {new_passage} The source quit."
  expect passages(after.story, source_a) == [new_passage]
  expect after.changes.has(Change { before: "she", after: "the source", times: 2 })
}

test "a wording only replaces phrases that it's broader than" {
  text = "A nurse, or a manager, or an administrator."
  after = reworded(about_a(text), options(hospital(), :column(1))[..1])
  expect after.story.text == "A nurse, or an administrator, or an administrator."
}

test "a catch-all that's a detail itself isn't used" {
  var place = hospital()
  if edit place.columns.get(1) is some(role) { role.catch_all = "nurse" }
  expect options(place, :column(1)).last()?.phrase == ""
}
