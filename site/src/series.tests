import ./drawn_series { Lines, Series, book_from, model_count, said }
import ./helpers { about_a, in_hospital, linked, source_a, source_b }
import ./workplace { Wording }

test "a count combines every published story and the draft" {
  book = in_hospital([about_a("A manager spoke."), about_a("She left.")], about_a("Last spring."))
  expect (book.count(0), book.published_count(0), book.count(1)) == (1, 2, 61)
  expect book.printed(0).sightings.map(it => it.place) == [:published(0), :published(1)]
}

test "no phrase or pronoun carries into the next story" {
  expect in_hospital([about_a("An assistant")], about_a("manager")).count(0) == 7
  expect in_hospital([about_a("A manager spoke."), Story("She left.")], Story("He did.")).count(0)
    == 7
}

test "a published story is read with today's head counts and wording" {
  var book = in_hospital([about_a("A medic spoke.")], Story(""))
  expect book.count(0) == 61
  book.workplace.set_wording(:column(1), Wording { phrase: "medic", kinds: ["nurse"] })
  expect book.count(0) == 45
  book.workplace.remove_row(5)
  expect book.count(0) == 10
}

test "a blank story can't be published" {
  text = each("", " \n", "\u{a0}\u{200b}", "\u{feff}")
  var book = in_hospital([], Story(text))
  book.start_follow_up()
  book.add_published(text)
  expect book == in_hospital([], Story(text))
}

test "a source who's only in a published story is listed, until they're removed from them all" {
  shared = linked("A nurse left.", [("nurse", source_b), ("left", source_a)])
  var book = in_hospital([shared, shared], Story(""))
  expect book.sources() == [0, 1] and book.count(1) == 45
  book.remove_source(1)
  expect book.sources() == [0]
    and book.published == [linked("A nurse left.", [("left", source_a)]); 2]
  expect book.add_source() == 1 and book.count(1) == 61
}

test "stories are named by their numbers, in runs" {
  mention = in_hospital([about_a("She")], Story("")).printed(0).sightings[0].mention
  cases: List<(List<Place>, Text)> = [
    ([:draft, :draft], "the draft"),
    ([:published(1), :published(1)], "story 2"),
    ([:published(0), :draft], "story 1 and the draft"),
    ([:published(0), :published(1)], "stories 1 and 2"),
    ([:published(0), :published(2)], "stories 1 and 3"),
    (
      [:published(0), :published(1), :published(2), :published(4), :draft],
      "stories 1 to 3, 5 and the draft",
    ),
  ]
  for (places, text) in cases {
    expect names(places.map(place => Sighting { place, mention })) == text
  }
}

test "any series' count matches the model, and a follow-up doesn't change it" (
  published: Series,
  draft: Lines,
) {
  set_time_limit(120s)
  var book = book_from(published, draft)
  counts = [book.count(0), book.count(1)]
  expect counts[0] == model_count(said(published + [draft]))
  expect book.published_count(0) == model_count(said(published))
  book.start_follow_up()
  expect [book.count(0), book.count(1)] == counts and book.published_count(0) == counts[0]
}
