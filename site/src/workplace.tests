import ./crowd { Detail }

fn clinic() -> Workplace {
  var place = Workplace {}
  boss = Wording { phrase: "boss", kinds: ["manger"] }
  role = place.add_column(Column { name: "Role", wordings: [boss] })
  for (label, women, men, others) in [
    ("Nurses", 9, 2, 1), ("manger", 1, 0, 0), ("nurse", 3, 0, 0), ("?", 0, 4, 0),
  ] {
    place.set_kind(place.add_row(Row { women, men, others }), role, label)
  }

  place
}

test "rows that spell a kind differently are counted together" {
  nurse = Detail { topic: :column(1), kinds: ["nurse"] }
  she = Detail { topic: :gender, kinds: ["woman"] }
  expect clinic().kinds(1).map(kind => kind.label) == ["Nurses", "manger"]
  expect crowd.of(clinic().groups(), [nurse]) == crowd.Crowd { count: 15, unsure: 4 }
  expect crowd.of(clinic().groups(), [nurse, she]) == crowd.Crowd { count: 12, unsure: 1 }
}

test "wordings follow a kind that's renamed" {
  var place = clinic()
  place.set_kind(2, 1, "a manager")
  expect place.phrases(1).first() == Wording { phrase: "boss", kinds: ["manager"] }
}

test "wordings don't spread to a kind that a row is moved to" {
  var place = clinic()
  place.set_kind(2, 1, "nurse")
  expect place.phrases(1).first() == Wording { phrase: "boss", kinds: ["manger"] }
}

test "a phrase has one meaning" {
  var column = Column { name: "Role" }
  column.set_wording(Wording { phrase: "boss", kinds: ["manager"] })
  column.set_wording(Wording { phrase: "Bosses", kinds: ["director"] })
  expect column.wordings == [Wording { phrase: "Bosses", kinds: ["director"] }]
}

test "a new column inherits nothing from a removed one" {
  var place = clinic()
  place.remove_column(1)
  expect place.phrases(place.add_column(Column { name: "Shift" })).is_empty()
}

// There's a row for each of these cells, with that many women.
fn with_cells(cells: [(Text, u8)]) -> Workplace {
  var place = Workplace {}
  column = place.add_column(Column { name: "Service" })
  for (label, women) in cells { place.set_kind(place.add_row(Row { women }), column, label) }
  place
}

fn crowd_of(place: Workplace, label: Str) -> crowd.Crowd {
  crowd.of(place.groups(), [Detail { topic: :column(1), kinds: [words.key(label)] }])
}

test "rows that differ only by a sign aren't counted as one kind" {
  place = with_cells([("<5 years", 50), (">5 years", 1)])
  expect crowd_of(place, ">5 years") == crowd.Crowd { count: 0, unsure: 51 }
}
