import ./example
import ./helpers { about_a }

fn assessed(notebook: Notebook, source: SourceId) -> Assessment {
  assess(notebook, mentions.find(notebook.story.text, notebook.workplace), notebook.printed(source))
}

test "the example's manager is singled out by three scattered details" {
  manager = assessed(example.open(), 0)
  expect manager.staff == 159 and manager.verdict == :singled_out
  expect manager.steps.map(step => (step.sightings.size, step.count)) == [(2, 14), (1, 6), (1, 1)]
}

test "the example's driver has a count and a limit of his own" {
  driver = assessed(example.open(), 1)
  expect (driver.crowd.count, driver.limit, driver.verdict) == (29, 10, Verdict.above_limit)
}

fn follow_up(text: Str) -> Notebook {
  var book = example.open()
  book.start_follow_up()
  Notebook { ..book, story: about_a(text) }
}

test "published details come first, and one that's repeated in the draft is one step" {
  manager = assessed(follow_up("In dry goods, she left."), 0)
  expect manager.steps.map(step => step.count) == [14, 6, 1, 0]
  expect manager.steps[1].sightings.map(it => it.place) == [:published(0), :draft]
  expect (manager.published.size, manager.published_count, manager.crowd.count) == (3, 1, 0)
  expect manager.clashes.is_empty()
}

test "details can clash across stories" {
  clashes = assessed(follow_up("He left."), 0).clashes
  expect clashes.map(clash => clash.sightings.map(it => it.place)) == [[:published(0), :draft]]
}

test "a blank notebook warns that it has no head counts" {
  expect assessed(notebook.blank(), 0).verdict == :no_head_counts
}

test "a removed source's letter comes back with no passages" {
  var book = example.open()
  book.remove_source(0)
  expect book.sources() == [1]
  expect book.add_source() == 0 and assessed(book, 0).steps.is_empty()
}
