// All of a reporter's work on one series: the draft, and the stories that have run.
import json { Json }
import unicode
import ./clipping { Clipping }
import ./clues
import ./crowd { Detail }
import ./glyphs
import ./series { Place, Printed }
import ./splices
import ./standing_text
import ./story { SourceId, Span, Story, Subject, max_sources }
import ./typing
import ./verdict { Limit }
import ./workplace { Column, Workplace }

part proofs/notebook

const usual_limit: Limit = 5

// `story` is the draft.
pub data Notebook is Json {
  story: Story,
  workplace: Workplace,
  limits: Map<SourceId, Limit>,
  published: List<Story> = [],
}

pub fn blank() -> Notebook {
  var workplace = Workplace {}
  _ = workplace.add_column(Column { name: "Role", catch_all: "employee" })
  _ = workplace.add_column(Column { name: "Department" })
  _ = workplace.add_column(Column { name: "Joined" })
  var limits = Map<SourceId, Limit>()
  limits[0] = usual_limit
  Notebook { story: Story(""), workplace, limits }
}

pub fn source_name(source: SourceId) -> Text { "Source {Char(u8(65 + source))}" }

// Which of the style sheet's six colors a source has.
pub fn tint(source: SourceId) -> Int { source % 6 }

pub fn Notebook.has_source(self, source: SourceId) -> Bool {
  @limits.has(source)
    or links_to(@story, source)
    or @published.any(story => links_to(story, source))
}

fn links_to(story: Story, source: SourceId) -> Bool {
  story.links.any(link => link.subject == :source(source))
}

pub fn Notebook.sources(self) -> List<SourceId> {
  // No passage belongs to a source who isn't shown, even in a file that was changed by hand.
  claim every link in @story.links {
    if link.subject is :source(id) { result.has(id) }
  }

  claim every story in @published {
    every link in story.links {
      if link.subject is :source(id) { result.has(id) }
    }
  }

  var sources = List<SourceId>()
  for id in 0..max_sources {
    invariant every earlier in 0..id {
      if @has_source(earlier) { sources.has(earlier) }
    }

    if @has_source(id) { sources.push(id) }
  }

  sources
}

pub fn Notebook.limit(self, source: SourceId) -> Limit { @limits.get(source) else usual_limit }

pub fn Notebook.story_at(self, place: Place) -> edit Story {
  :published(index) = place else return @story
  @published[index]
}

pub fn Notebook.printed(self, source: SourceId) -> Printed {
  // The desk keeps these readings between keystrokes, and so gets the same answer.
  claim result == series.printed(series.readings(@published, @workplace), source)

  // The details are just those that some published story gives, when it's read on its own.
  claim every story in @published { clues.can_be_read(story, @workplace, source) }
  claim every detail: Detail {
    result.details.has(detail)
      == any story in @published { clues.says(story, @workplace, source, detail) }
  }

  series.printed(series.readings(@published, @workplace), source)
}

// How many people fit what the published stories alone say about a source.
pub fn Notebook.published_count(self, source: SourceId) -> Int {
  crowd.count(@workplace.groups(), @printed(source).details)
}

// How many fit all that's said about a source, in the published stories and the draft.
pub fn Notebook.count(self, source: SourceId) -> Int {
  claim if @published_count(source) returns alone { result <= alone }

  clues.count(@story, @workplace, source, published: @printed(source).details)
}

// Such a story can't be published. Unlike `glyphs.shows_nothing`, this passes over a byte order
// mark too.
pub fn is_empty_story(text: Str) -> Bool {
  text.chars.all(c => glyphs.is_unseen(c) or unicode.trim("{c}").is_empty())
}

pub fn Notebook.start_follow_up(edit self) {
  claim identical(self, Notebook { ..old self, story: @story, published: @published })
  claim if is_empty_story(old @story.text) {
    identical(self, old self)
  } else {
    @published == old @published + [old @story] and @story.text.is_empty()
  }

  // What readers know is the same as it was a moment before.
  claim every source: SourceId {
    if (old self).count(source) returns was and @count(source) returns now { now == was }
  }

  if is_empty_story(@story.text) { return }
  @published.push(replace(edit @story, Story("")))
  prove every source: SourceId {
    is_no_larger(old self, self, source) and is_no_larger(self, old self, source)
  } by {
    publishing(old self, self, source)
  }
}

// Adds a story that ran elsewhere, with no links.
pub fn Notebook.add_published(edit self, text: Str) {
  claim identical(self, Notebook { ..old self, published: @published })
  claim @published
    == if is_empty_story(text) { old @published } else { old @published + [Story(text)] }

  if not is_empty_story(text) { @published.push(Story(text)) }
}

pub fn Notebook.remove_published(edit self, index: Size) {
  require index < @published.size
  claim identical(self, Notebook { ..old self, published: @published })
  claim @published == old @published[..index] + old @published[index + 1..]

  _ = @published.remove(index)
}

// The source's count is no higher after a change than it was before.
spec fn is_no_larger(before: Notebook, after: Notebook, source: SourceId) -> Bool {
  if before.count(source) returns was and after.count(source) returns now { now <= was }
}

// Nothing has changed but the links in one story.
spec fn relinks_only(place: Place, before: Notebook, after: Notebook) -> Bool {
  identical(after, Notebook { ..before, story: after.story, published: after.published })
    and keeps_other_stories(place, before, after)
    and after.story_at(place).text == before.story_at(place).text
}

spec fn keeps_other_stories(place: Place, before: Notebook, after: Notebook) -> Bool {
  after.published.size == before.published.size
    and (place == :draft or after.story == before.story)
    and every i, story in after.published { place == :published(i) or story == before.published[i] }
}

pub fn Notebook.link(edit self, span: Span, subject: Subject, place: Place = :draft) {
  require span.lies_in(@story_at(place).text)
  claim relinks_only(place, old self, self)
  claim every at in span.start..span.end { @story_at(place).is_about(at, subject) }

  // Linking more of any story to a source never raises their count.
  claim if subject is :source(source) { is_no_larger(old self, self, source) }

  spec before = self
  @story_at(place).link(span, subject)
  if subject is :source(source) {
    proof clues.linking_more(before.story_at(place), @story_at(place), @workplace, source)
    proof changing_one_story(before, self, place, source)
  }
}

pub fn Notebook.unlink(edit self, span: Span, subject: Subject, place: Place) {
  require span.lies_in(@story_at(place).text)
  claim relinks_only(place, old self, self)
  claim every at in span.start..span.end { not @story_at(place).is_about(at, subject) }

  @story_at(place).unlink(span, subject)
}

// `text` is all that's in the story's field after an edit.
pub fn Notebook.write(edit self, text: Str, selected: Span?, caret: Int, edit clipping: Clipping) {
  spec before = old @story
  spec change = splices.find(before.text, text, selected, caret)
  claim identical(self, Notebook { ..old self, story: @story })
  claim @story.text == text and standing_text.keeps_words_linked(before, change, @story)

  // Adding text anywhere never raises anyone's count, unless it changes a detail that was there.
  // To paste back a passage that was cut is to move it, and it may then take another's pronouns.
  claim every source: SourceId {
    if typing.is_addition(before, change)
        and (old clipping).pasted_as(change.text) is none
        and clues.leaves_details_whole(before, change, text, @workplace, source) {
      is_no_larger(old self, self, source)
    }
  }

  @story = typing.follow(@story, text, selected, caret, edit clipping)
  prove every source: SourceId {
    if typing.is_addition(before, change)
        and (old clipping).pasted_as(change.text) is none
        and clues.leaves_details_whole(before, change, text, @workplace, source) {
      is_no_larger(old self, self, source)
    }
  } by {
    clues.adding_text(before, change, @story, @workplace, source)
    changing_one_story(old self, self, :draft, source)
  }
}

// Gives none if every letter is taken.
pub fn Notebook.add_source(edit self) -> SourceId? {
  // Whoever had this letter before, the new source has no passage in any story.
  claim identical(self, Notebook { ..old self, limits: @limits })
  claim if result is some(id) {
    not links_to(@story, id) and every story in @published { not links_to(story, id) }
  }

  for id in 0..max_sources {
    if not @has_source(id) {
      @limits[id] = usual_limit
      return id
    }
  }

  none
}

pub fn Notebook.remove_source(edit self, source: SourceId) {
  claim is_without(source, old @story, @story) and @published.size == old @published.size
  claim every i, story in @published { is_without(source, (old @published)[i], story) }

  @story = without(source, @story)
  @published = @published.map(story => without(source, story))
  @limits.retain((id, _) => id != source)
}

fn without(source: SourceId, take story: Story) -> Story {
  claim is_without(source, old story, result)

  story.unlink(Span { start: 0, end: story.text.size }, :source(source))
  story
}

// The source's links are gone, and nothing else has changed.
spec fn is_without(source: SourceId, before: Story, after: Story) -> Bool {
  after.text == before.text and every at: Int {
    every subject: Subject {
      after.is_about(at, subject) == (subject != :source(source) and before.is_about(at, subject))
    }
  }
}
