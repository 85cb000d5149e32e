// All of a reporter's work on one story.
import json { Json }
import ./clues
import ./standing_text
import ./story { SourceId, Span, Story, Subject, max_sources }
import ./typing { Clipping }
import ./verdict { Limit }
import ./workplace { Column, Workplace }

const usual_limit: Limit = 5

pub data Notebook is Json { story: Story, workplace: Workplace, limits: Map<SourceId, Limit> }

pub fn blank() -> Notebook {
  var workplace = Workplace {}
  _ = workplace.add_column(Column { name: "Role", catch_all: "employee" })
  _ = workplace.add_column(Column { name: "Department" })
  _ = workplace.add_column(Column { name: "Joined" })
  var limits = Map<SourceId, Limit>()
  limits[0] = usual_limit
  Notebook { story: Story(""), workplace, limits }
}

pub fn source_name(source: SourceId) -> Text { "Source {Char(u8(65 + source))}" }

// Which of the style sheet's six colors a source has.
pub fn tint(source: SourceId) -> Int { source % 6 }

pub fn Notebook.has_source(self, source: SourceId) -> Bool {
  @limits.has(source) or @story.links.any(link => link.subject == :source(source))
}

pub fn Notebook.sources(self) -> List<SourceId> {
  // No passage belongs to a source who isn't shown, even in a file that was changed by hand.
  claim every link in @story.links {
    if link.subject is :source(id) { result.has(id) }
  }

  var sources = List<SourceId>()
  for id in 0..max_sources {
    invariant every earlier in 0..id {
      if @has_source(earlier) { sources.has(earlier) }
    }

    if @has_source(id) { sources.push(id) }
  }

  sources
}

pub fn Notebook.limit(self, source: SourceId) -> Limit { @limits.get(source) else usual_limit }

pub fn Notebook.count(self, source: SourceId) -> Int { clues.count(@story, @workplace, source) }

pub fn Notebook.link(edit self, span: Span, subject: Subject) {
  require span.lies_in(@story.text)
  claim identical(self, Notebook { ..old self, story: @story })
  claim every at in span.start..span.end { @story.is_about(at, subject) }

  // Linking more of the story to a source never raises their count.
  claim if subject is :source(source) { clues.is_no_larger(old @story, @story, @workplace, source) }

  spec before = @story
  @story.link(span, subject)
  if subject is :source(source) {
    proof clues.linking_more(before, @story, @workplace, source)
  }
}

// `text` is all that's in the story's field after an edit.
pub fn Notebook.write(edit self, text: Str, selected: Span?, caret: Int, edit clipping: Clipping) {
  spec before = old @story
  spec change = typing.replacement(before.text, text, selected, caret)
  claim identical(self, Notebook { ..old self, story: @story })
  claim @story.text == text and standing_text.keeps_words_linked(before, change, @story)

  // Adding text anywhere never raises anyone's count, unless it changes a detail that was there.
  // To paste back a passage that was cut is to move it, and it may then take another's pronouns.
  claim every source: SourceId {
    if typing.is_addition(before, change)
        and change.text != old clipping.text
        and clues.leaves_details_whole(before, change, text, @workplace, source) {
      clues.is_no_larger(before, @story, @workplace, source)
    }
  }

  @story = typing.follow(@story, text, selected, caret, edit clipping)
  prove every source: SourceId {
    if typing.is_addition(before, change)
        and change.text != old clipping.text
        and clues.leaves_details_whole(before, change, text, @workplace, source) {
      clues.is_no_larger(before, @story, @workplace, source)
    }
  } by {
    clues.adding_text(before, change, @story, @workplace, source)
  }
}

// Gives none if every letter is taken.
pub fn Notebook.add_source(edit self) -> SourceId? {
  for id in 0..max_sources {
    if not @has_source(id) {
      @limits[id] = usual_limit
      return id
    }
  }

  none
}

pub fn Notebook.remove_source(edit self, source: SourceId) {
  claim @story.text == old @story.text
  claim every at: Int {
    every subject: Subject {
      @story.is_about(at, subject)
        == (subject != :source(source) and (old @story).is_about(at, subject))
    }
  }

  @story.unlink(Span { start: 0, end: @story.text.size }, :source(source))
  @limits.retain((id, _) => id != source)
}
