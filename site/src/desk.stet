// The page's state: the open notebook, and what follows from it.
import ./assessment { Assessment }
import ./clues
import ./example
import ./mentions
import ./prose
import ./story { SourceId, Span, Subject }
import ./suggestions { Suggestion }
import ./typing { Clipping }
import ./verdict { Limit }

pub var notebook = example.open()
var chosen_source: SourceId = 0
var selection: Span? = none
var previewed_place: Int? = none
var clipping = Clipping {}

pub live found = mentions.find(@notebook.story.text, @notebook.workplace)
pub live sources = @notebook.sources()
pub live assessments = @sources.map(source => assessment.assess(@notebook, @found, source))
pub live loose = clues.loose(@notebook.story, @found, @sources)

// The source whose crowd is on show. It's none only if there are no sources.
pub live shown: Assessment? = @assessments.first_where(it => it.source == @chosen_source) else @assessments.first()

pub live offered: List<Suggestion> = if @shown is some(it) and it.verdict.is_warning { suggestions.find(@notebook.story, @notebook.workplace, it.source, it.limit) } else { [] }
pub live previewed_count: Int? = if @previewed_place is some(place) { @offered.get(place)?.count } else { none }

// The passage that the link buttons would act on.
pub live target: Span? = if @selection is some(span) { prose.passage_at(@notebook.story.text, span) } else { none }
pub live has_selected_words = @selection is some(span) and span.size() > 0

pub fn select(start: Size, end: Size) { @selection = Span { start, end } }

pub fn type_story(text: Str, caret: Size) {
  @notebook.story = typing.follow(@notebook.story, text, caret, edit @clipping)
  select(caret, caret)
}

pub fn set_link(span: Span, subject: Subject, is_linked: Bool) {
  if is_linked { @notebook.story.link(span, subject) } else { @notebook.story.unlink(span, subject) }
  if is_linked and subject is :source(source) { show_source(source) }
}

// Only the loose words are marked, so a source who shares their sentence keeps every detail.
pub fn dismiss_loose(sentence: Span) {
  for mention in copy @loose {
    if mention.span.overlaps(sentence) { @notebook.story.link(mention.span, :someone_else) }
  }
}

pub fn preview(place: Int?) { @previewed_place = place }

pub fn reword(place: Int) {
  @notebook.story = (@offered.get(place) else return).story
  @selection = none
  @previewed_place = none
}

pub fn show_source(source: SourceId) { @chosen_source = source }

pub fn set_limit(source: SourceId, limit: Limit) { @notebook.limits[source] = limit }
