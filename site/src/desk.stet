// What follows from the open notebook, and where the reporter is in it.
import ./advice { Advice }
import ./assessment { Assessment }
import ./clipping { Clipping }
import ./clues
import ./mentions
import ./notebook { Notebook }
import ./picking
import ./prose
import ./rewording { Broadening }
import ./saved { Direction }
import ./series { Place }
import ./story { SourceId, Span, Subject }
import ./suggestions { Suggestion }
import ./verdict { Limit }

const long_story_bytes = 6000

pub table Pane | label: Str {
  story        | "Your story"
  published    | "Published"
  head_counts  | "Head counts"
  wording      | "Wording"
}

pub var pane = Pane.story
var chosen_story: Size = 0
var chosen_source: SourceId = 0
var selection: Span? = none
var previewed_plan: List<Broadening>? = none

// The last passage to be removed in any way, and the last to be cut, which is on the clipboard.
var clipping = Clipping {}
var last_cut = Clipping {}

pub live draft = saved.current.story
pub live workplace = saved.current.workplace
pub live lookalikes = @workplace.lookalikes()
pub live sources = saved.current.sources()
live found = mentions.find(@draft.text, @workplace)

// None of these changes as she types, so the published stories aren't read again.
pub live published = saved.current.published
live readings = series.readings(@published, @workplace)
live printed = @sources.map(source => series.printed(@readings, source))

// The proofs about `reword` can't follow a `map` here.
pub live assessments =
  List.filled_by(@printed.size, i => assessment.assess(saved.current, @found, @printed[i]))

pub live warned_names =
  @assessments.filter(it => it.verdict.is_warning).map(it => notebook.source_name(it.source))

// The story that she's reading and linking. It's the draft unless a published one is on show.
pub live place: Place = if @pane == :published and not @published.is_empty() {
  :published(min(@chosen_story, @published.size - 1))
} else {
  :draft
}

pub live story = saved.current.story_at(@place)

pub live draft_loose = clues.loose(@draft, @found, @sources)
live published_loose = @readings.map(it => clues.loose(it.story, it.found, @sources))
pub live loose = if @place is :published(index) { @published_loose[index] } else { @draft_loose }
pub live loose_in_all = @draft_loose.size + @published_loose.sum(it => it.size)

// For each published story, the sentences that have details which aren't counted yet.
pub live waiting =
  List.filled_by(@published.size, i => clues.sentences(@published[i].text, @published_loose[i]))

pub live waiting_in_all = @waiting.sum(sentences => sentences.size)

// The source whose crowd is on show. It's none only if there are no sources.
pub live shown: Assessment? =
  @assessments.first_where(it => it.source == @chosen_source) else @assessments.first()

// Each suggestion is counted by reading the whole story again, which would slow typing in a long
// one. Meanwhile none is offered, since an earlier one's count could be out of date.
pub live is_waiting_for_pause = wait_for_pause.running

action wait_for_pause() {
  restart if running

  await sleep(400ms)
}

pub live advice: Advice = match @shown {
  some(it) => advice.of(saved.current, it, @is_waiting_for_pause)
  none => :offers([])
}

pub live previewed_count: Int? =
  @advice.offered().first_where(suggestion => suggestion.plan == @previewed_plan)?.count

// The selected words, or the caret's sentence.
pub live target: Span? = match @selection {
  some(span) => prose.passage_at(@story.text, span)
  none => none
}

pub live has_selected_words = @selection is some(span) and span.size() > 0

// What one of the link buttons would act on.
pub fn target_for(subject: Subject) -> Span? { picking.passage(@story, try @selection, subject) }

pub fn open_pane(next: Pane) {
  @pane = next
  forget_place()
}

pub fn open_story(place: Place) {
  if place is :published(index) { @chosen_story = index }
  open_pane(if place == :draft { :story } else { :published })
}

pub fn select(start: Size, end: Size) { @selection = Span { start, end } }

pub fn show_source(source: SourceId) { @chosen_source = source }

pub fn preview(plan: [Broadening]?) { @previewed_plan = plan }

// Call this before a paste, since a deletion may have taken the cut passage's place.
pub fn recall_cut(pasted: Str) {
  is_last_cut = @last_cut.pasted_as(pasted) is not none
  if is_last_cut and pasted != @clipping.passage.text { @clipping = @last_cut }
}

pub fn type_story(text: Str, caret: Size, is_cut: Bool) {
  saved.change(it => it.write(text, @selection, caret, edit @clipping), is_typing: true)
  if is_cut { @last_cut = @clipping }
  select(caret, caret)
  if text.size > long_story_bytes { wait_for_pause() }
}

pub fn set_link(span: Span, subject: Subject, is_linked: Bool) {
  saved.change(it => if is_linked {
    it.link(span, subject, place: @place)
  } else {
    it.unlink(span, subject, @place)
  })

  if is_linked and subject is :source(source) { show_source(source) }
}

// Only the loose words are marked, so a source who shares their sentence keeps every detail.
pub fn dismiss_loose(sentence: Span) {
  spans = @loose.map(mention => mention.span).filter(span => span.overlaps(sentence))
  saved.change(it => {
    for span in spans { it.link(span, :someone_else, place: @place) }
  })
}

// A card holds what was last drawn, which an edit may since have put out of date.
pub fn reword(suggestion: Suggestion) {
  spec was = old saved.current
  spec source = old @shown?.source
  claim before saved.store(book) { identical(book, Notebook { ..was, story: suggestion.story }) }
  claim if old @advice.offered().has(suggestion) and suggestion.story != was.story {
    saved.store called
  }

  // The source on show then has the count that was on the card, which is above their limit.
  claim before saved.store(book) {
    source is some(id) and book.count(id) == suggestion.count and suggestion.count > book.limit(id)
  }

  if not @advice.offered().has(suggestion) { return }
  prove every it in @assessments { it.limit == saved.current.limit(it.source) }
  prove every it in @assessments { it.published == series.printed(@readings, it.source).details }
  saved.change(it => it.story = suggestion.story)
  forget_place()
}

pub fn set_limit(source: SourceId, limit: Limit) { saved.change(it => it.limits[source] = limit) }

pub fn add_source() {
  var added: SourceId? = none
  saved.change(it => added = it.add_source())
  source = added else return
  show_source(source)

  // What was cut may still be linked to whoever had this letter before.
  @clipping = @clipping.without(source)
  @last_cut = @last_cut.without(source)
}

pub fn remove_source(source: SourceId) { saved.change(it => it.remove_source(source)) }

pub fn start_follow_up() {
  saved.change(it => it.start_follow_up())
  open_pane(:story)
}

pub fn add_published(text: Str) {
  index = @published.size
  saved.change(it => it.add_published(text))
  open_story(:published(index))
}

// Another tab may have moved the story since she was asked about it, and then none is removed.
pub fn remove_published(index: Size, text: Str) {
  if @published.get(index)?.text != text { return }
  saved.change(it => it.remove_published(index))
  forget_place()
}

pub fn open_notebook(next: Notebook) {
  saved.change(it => it = next)
  start_over()
}

pub fn erase() {
  saved.erase()
  start_over()
}

fn start_over() {
  @clipping = Clipping {}
  @last_cut = Clipping {}
  @chosen_story = 0
  show_source(0)
  open_pane(:story)
}

pub fn step(direction: Direction) {
  saved.step(direction)
  forget_place()
}

fn forget_place() {
  @selection = none
  @previewed_plan = none
}
