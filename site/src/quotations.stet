// Finds whether words are in a quotation. In doubt they are, since brackets that aren't needed do
// less harm than changing what someone said.
import ./glyphs
import ./prose
import ./quote_marks { Mark }

// A quotation that only seems to have ended goes on if a later mark shows that it hadn't. One is
// `repeated` if it seems to open again on a new line, as it would in a new paragraph.
type State = open | seems_closed | repeated

data Opening { mark: Mark, state: State = :open }

// `openings` has those that no mark has plainly closed, from the outermost. `found` has each
// span that's known to be quoted, with the mark that opened it.
data Reading { openings: List<Opening> = [], found: List<(Mark, Size)> = [] }

// A quotation that runs over several paragraphs opens again in each, so a blank line ends it.
pub fn has(text: Str, at: Size) -> Bool {
  paragraph = prose.paragraph_at(text, at)
  var reading = Reading {}
  for mark in quote_marks.find(text, paragraph) {
    match mark.role {
      :opens => reading.open(text, mark)
      :closes => reading.close(text, mark)
      :seems_to_close => reading.doubt(mark, :seems_closed)
      :seems_not_to_close => reading.doubt(mark, :open)
    }
  }

  next = quote_marks.mark_at(text, text.size - glyphs.trim_start(text[paragraph.end..]).size)
  reading.found.any(((opening, end)) => opening.at < at <= end)
    or reading.openings.any(
      it => it.mark.at < at and (it.state == :open or next?.is_double == it.mark.is_double)
    )
}

fn Reading.open(edit self, text: Str, mark: Mark) {
  if @openings.find_last_where(it => it.mark.is_double == mark.is_double) is some(i)
      and @openings[i].state == :open
      and prose.begins_unwrapped_line(text, mark.at) {
    @end(i, mark, :repeated)
  }

  @openings.push(Opening { mark })
}

// Any quotation that's left open inside this one ends with it.
fn Reading.close(edit self, text: Str, mark: Mark) {
  i = @openings.find_last_where(it => it.mark.is_double == mark.is_double) else {
    // With nothing to close, it shows that the last quotation was taken to end too soon.
    (opening, _) = @found.last_where(((it, _)) => it.is_double == mark.is_double) else return
    @found.push((opening, mark.at))
    return
  }

  @found.push((@openings[i].mark, mark.at))
  @openings.truncate(i)

  // A line that begins "“The purge” was" may only have been wrapped there.
  if i > 0 and @openings[i - 1].state == :repeated and mark.is_between_words(text) {
    @openings[i - 1].state = :open
  }
}

fn Reading.doubt(edit self, mark: Mark, state: State) {
  i = @openings.find_last_where(it => it.mark.is_double == mark.is_double and it.state != :repeated)
    else return
  @end(i, mark, state)
}

fn Reading.end(edit self, index: Size, mark: Mark, state: State) {
  @found.push((@openings[index].mark, mark.at))
  @openings[index].state = state
}
