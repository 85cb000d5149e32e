import ./crowd { Detail }

fn clinic() -> Workplace {
  var place = Workplace {}
  boss = Wording { phrase: "boss", kinds: ["manger"] }
  role = place.add_column(Column { name: "Role", wordings: [boss] })
  for (label, women, men, others) in [
    ("Nurses", 9, 2, 1), ("manger", 1, 0, 0), ("nurse", 3, 0, 0), ("?", 0, 4, 0),
  ] {
    place.set_kind(place.add_row(Row { women, men, others }), role, label)
  }

  place
}

test "rows that spell a kind differently are counted together" {
  nurse = Detail { topic: :column(1), kinds: ["nurse"] }
  she = Detail { topic: :gender, kinds: ["woman"] }
  expect clinic().kinds(1).map(kind => kind.label) == ["Nurses", "manger"]
  expect crowd.of(clinic().groups(), [nurse]) == crowd.Crowd { count: 15, unsure: 4 }
  expect crowd.of(clinic().groups(), [nurse, she]) == crowd.Crowd { count: 12, unsure: 1 }
}

test "wordings follow a kind that's renamed" {
  var place = clinic()
  place.set_kind(2, 1, "a manager")
  expect place.phrases(1).first() == Wording { phrase: "boss", kinds: ["manager"] }
}

test "wordings don't spread to a kind that a row is moved to" {
  var place = clinic()
  place.set_kind(2, 1, "nurse")
  expect place.phrases(1).first() == Wording { phrase: "boss", kinds: ["manger"] }
}

test "a phrase has one meaning" {
  var place = clinic()
  place.set_wording(:column(1), Wording { phrase: "Bosses", kinds: ["director"] })
  expect place.columns.get(1)?.wordings == [Wording { phrase: "Bosses", kinds: ["director"] }]
}

test "a new column inherits nothing from a removed one" {
  var place = clinic()
  place.remove_column(1)
  expect place.phrases(place.add_column(Column { name: "Shift" })).is_empty()
}

// There's a row for each of these cells, with that many women.
fn with_cells(cells: [(Text, u8)]) -> Workplace {
  var place = Workplace {}
  column = place.add_column(Column { name: "Service" })
  for (label, women) in cells { place.set_kind(place.add_row(Row { women }), column, label) }
  place
}

fn crowd_of(place: Workplace, label: Str) -> crowd.Crowd {
  crowd.of(place.groups(), [Detail { topic: :column(1), kinds: [words.key(label)] }])
}

test "rows that differ only by a sign aren't counted as one kind" {
  place = with_cells([("<5 years", 50), (">5 years", 1)])
  expect crowd_of(place, ">5 years") == crowd.Crowd { count: 0, unsure: 51 }
}

// Cells with the same number mean the same thing.
table Cell   | label: Str       | meaning: Int {
  five       | "5 years"        | 1
  five_again | "5-Year"         | 1
  under      | "<5 years"       | 2
  spaced     | "< 5 years"      | 2
  at_most    | "≤5 years"       | 3
  or_equal   | "<=5 years"      | 3
  over       | ">5 years"       | 4
  at_least   | "5+ years"       | 5
  c          | "C developer"    | 6
  plus       | "C++ developers" | 7
  sharp      | "C# developer"   | 8
}

test "nobody is in the crowd for a kind that isn't theirs, and nobody who may be is forgotten" (
  rows: List<(Cell, u8)>,
) {
  place = with_cells(rows.map(((cell, women)) => (Text(cell.label), women)))
  for (cell, _) in rows {
    truly = rows.sum(((other, women)) => if other.meaning == cell.meaning { Int(women) } else { 0 })
    found = crowd_of(place, cell.label)
    expect found.count <= truly <= found.count + found.unsure
  }
}

test "a kind with a sign is counted if no other has the same words" {
  place = with_cells([("5+ years", 3), ("5 + year", 4), ("<1 year", 20)])
  expect crowd_of(place, "5+ years") == crowd.Crowd { count: 7, unsure: 0 }
}
