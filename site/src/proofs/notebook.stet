// Shows that a source's count depends only on which details the stories give between them.
part of notebook

spec fn Notebook.says(self, source: SourceId, detail: Detail) -> Bool {
  clues.says(@story, @workplace, source, detail)
    or any story in @published { clues.says(story, @workplace, source, detail) }
}

spec fn Notebook.can_be_read(self, source: SourceId) -> Bool {
  clues.can_be_read(@story, @workplace, source)
    and every story in @published { clues.can_be_read(story, @workplace, source) }
}

proof fn saying_more(before: Notebook, after: Notebook, source: SourceId) {
  require identical(before.workplace, after.workplace)
  require not after.can_be_read(source) or every detail: Detail {
    if before.says(source, detail) { after.says(source, detail) }
  }

  claim is_no_larger(before, after, source)

  if before.count(source) returns _ and after.count(source) returns _ {
    was = clues.details_about(
      before.story,
      before.workplace,
      source,
      published: before.printed(source).details,
    )
    now = clues.details_about(
      after.story,
      after.workplace,
      source,
      published: after.printed(source).details,
    )
    crowd.more_details_never_add_people(after.workplace.groups(), was, now)
  }
}

proof fn changing_one_story(before: Notebook, after: Notebook, place: Place, source: SourceId) {
  require identical(before.workplace, after.workplace) and keeps_other_stories(place, before, after)
  require if place is :published(index) { index < before.published.size }
  claim if clues.keeps_details(
    before.story_at(place),
    after.story_at(place),
    after.workplace,
    source,
  ) {
    is_no_larger(before, after, source)
  }

  if clues.keeps_details(before.story_at(place), after.story_at(place), after.workplace, source) {
    saying_more(before, after, source)
  }
}

proof fn publishing(before: Notebook, after: Notebook, source: SourceId) {
  require identical(before.workplace, after.workplace) and after.story.links.is_empty()
  require after.published == before.published + [before.story]
  claim is_no_larger(before, after, source) and is_no_larger(after, before, source)

  saying_more(before, after, source)
  saying_more(after, before, source)
}
