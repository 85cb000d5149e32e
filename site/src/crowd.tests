const role = Topic.column(1)

fn group(size: u32, job: Str?, gender: Str) -> Group {
  var kinds = Map<Topic, Text>()
  kinds[:gender] = gender
  if job is some(known) { kinds[role] = known }
  Group { size, kinds }
}

const staff: List<Group> = [
  group(2, "manager", "woman"),
  group(5, "manager", "man"),
  group(1, "director", "woman"),
  group(30, "packer", "woman"),
  group(9, none, "woman"),
  group(4, none, "man"),
]

const manager = Detail { topic: role, kinds: ["manager"] }
const boss = Detail { topic: role, kinds: ["manager", "director"] }
const she = Detail { topic: :gender, kinds: ["woman"] }
const he = Detail { topic: :gender, kinds: ["man"] }

test "with no details, everyone fits" {
  expect of(staff, []) == Crowd { count: 51, unsure: 0 }
  expect of([], [she]) == Crowd { count: 0, unsure: 0 }
}

test "details combine" { expect narrowing(staff, [she, boss, manager]) == [42, 3, 2] }

test "people of an unknown kind are kept out of the count" {
  expect of(staff, [manager]) == Crowd { count: 7, unsure: 13 }
  expect of(staff, [manager, she]) == Crowd { count: 2, unsure: 9 }
}

test "nobody fits details that contradict each other" {
  expect of(staff, [she, he]) == Crowd { count: 0, unsure: 0 }
}
