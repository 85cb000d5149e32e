import ./example

fn assessed(notebook: Notebook, source: SourceId) -> Assessment {
  assess(notebook, mentions.find(notebook.story.text, notebook.workplace), source)
}

test "the example's manager is singled out by three scattered details" {
  manager = assessed(example.open(), 0)
  expect manager.staff == 159 and manager.verdict == :singled_out
  expect manager.steps.map(step => (step.mentions.size, step.count)) == [(2, 14), (1, 6), (1, 1)]
}

test "the example's driver has a count and a limit of his own" {
  driver = assessed(example.open(), 1)
  expect (driver.crowd.count, driver.limit, driver.verdict) == (29, 10, Verdict.above_limit)
}

test "a blank notebook warns that it has no head counts" {
  expect assessed(notebook.blank(), 0).verdict == :no_head_counts
}

test "a removed source's letter comes back with no passages" {
  var book = example.open()
  book.remove_source(0)
  expect book.sources() == [1]
  expect book.add_source() == 0 and assessed(book, 0).steps.is_empty()
}
