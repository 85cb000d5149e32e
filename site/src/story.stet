// A story's text, and the links that say whom its passages are about.
import json { Json }

// Some of a text, by byte offsets. `end` is just past its last byte.
pub data Span is Json { start: Size, end: Size } where start <= end

pub fn Span.overlaps(self, other: Span) -> Bool {
  claim every at in @start..@end {
    if other.has(at) { result }
  }

  claim if result and @size() > 0 and other.size() > 0 {
    @has(max(@start, other.start)) and other.has(max(@start, other.start))
  }

  @start < other.end and other.start < @end
}

// This differs from `overlaps` only for an empty span, which has no text to share.
pub fn Span.shares_text(self, other: Span) -> Bool {
  max(@start, other.start) < min(@end, other.end)
}

// Whether they overlap or meet.
pub fn Span.touches(self, other: Span) -> Bool { @start <= other.end and other.start <= @end }

pub fn Span.size(self) -> Size { @end - @start }

pub fn Span.has(self, at: Int) -> Bool { @start <= at < @end }

pub fn Span.contains(self, other: Span) -> Bool { @start <= other.start and other.end <= @end }

pub fn Span.intersection(self, other: Span) -> Span? {
  if not @overlaps(other) { return none }
  Span { start: max(@start, other.start), end: min(@end, other.end) }
}

pub fn Span.lies_in(self, text: Str) -> Bool {
  @end <= text.size and text.is_boundary(@start) and text.is_boundary(@end)
}

pub fn Span.of(self, text: Str) -> Str { text[@start..@end] }

pub fn Span.shifted(self, by: Size) -> Span { Span { start: @start + by, end: @end + by } }

pub const max_sources = 26

// A source is known only by a letter, so that the page never holds a name. 0 is Source A.
pub type SourceId = Int where 0 <= it < max_sources

pub type Subject is Json = source(SourceId) | someone_else

pub data Link is Json { span: Span, subject: Subject }

// Puts `text` in the place of a span.
pub data Splice { span: Span, text: Text }

// Where the new text stands afterward.
pub fn Splice.new_span(self) -> Span { Span { start: @span.start, end: @span.start + @text.size } }

pub type Story { pub readonly text: Text, pub readonly links: List<Link> }
  claim every link in @links { link.span.start < link.span.end }
  claim every link in @links { link.span.lies_in(@text) }

pub Story is Json

pub fn Story.new(text: Str) -> Story { Story { text, links: [] } }

pub fn Story.is_about(self, at: Int, subject: Subject) -> Bool {
  @links.any(link => link.subject == subject and link.span.has(at))
}

// Each source who has a link, once.
pub fn Story.sources(self) -> List<SourceId> {
  claim every link in @links {
    if link.subject is :source(source) { result.has(source) }
  }

  Set.of(@links.filter_map(link => if link.subject is :source(it) { some(it) } else { none }))
    .keys()
}

pub spec fn covers(links: [Link], at: Int, subject: Subject) -> Bool {
  any link in links { link.subject == subject and link.span.has(at) }
}

pub fn Story.is_all_about(self, span: Span, subject: Subject) -> Bool {
  var at = span.start
  while at < span.end {
    link = @links.first_where(it => it.subject == subject and it.span.has(at)) else return false
    at = link.span.end
  }

  true
}

// The links in a span, as they'd be if it began in another place.
pub fn Story.links_in(self, span: Span, start: Size) -> List<Link> {
  claim every link in result {
    start <= link.span.start and link.span.end <= start + span.size()
  }

  claim every at in span.start..span.end {
    every subject: Subject {
      covers(result, at - span.start + start, subject) == @is_about(at, subject)
    }
  }

  @links.filter_map(link => {
    part = try link.span.intersection(span)
    some(link.moved_to(part.start - span.start + start, part.end - span.start + start))
  })
}

pub fn Story.has_links(self, span: Span, links: [Link]) -> Bool {
  claim every at in span.start..span.end {
    every subject: Subject {
      if result { @is_about(at, subject) == covers(links, at, subject) }
    }
  }

  Set.of(@links_in(span, span.start)).same_as(Set.of(links))
}

// Says whom a passage is about. It can be about several sources, so linking it to one never takes
// it from another. Only saying that it's about someone else does that.
pub fn Story.link(edit self, span: Span, subject: Subject) {
  require span.lies_in(@text)
  claim @text == old @text
  claim every at in span.start..span.end { @is_about(at, subject) }

  // No other link changes, except that the passage can't be both a source's and someone else's.
  claim every at: Int {
    every other: Subject {
      if not span.has(at) or other != subject {
        @is_about(at, other)
          == ((old self).is_about(at, other)
            and not (span.has(at) and (subject == :someone_else or other == :someone_else)))
      }
    }
  }

  if span.start == span.end { return }
  @cut_links(span, other => other == subject or other == :someone_else or subject == :someone_else)
  @links.push(Link { span, subject })
}

pub fn Story.unlink(edit self, span: Span, subject: Subject) {
  require span.lies_in(@text)
  claim @text == old @text
  claim every at in span.start..span.end { not @is_about(at, subject) }

  // No other link changes.
  claim every at: Int {
    every other: Subject {
      if not span.has(at) or other != subject {
        @is_about(at, other) == (old self).is_about(at, other)
      }
    }
  }

  @cut_links(span, other => other == subject)
}

// Gives a span these links, in place of all that it has.
pub fn Story.relink(edit self, span: Span, links: [Link]) {
  require span.lies_in(@text)
  require every link in links { link.span.start < link.span.end and link.span.lies_in(@text) }
  require every link in links { span.contains(link.span) }
  claim @text == old @text
  claim every at in span.start..span.end {
    every subject: Subject { @is_about(at, subject) == covers(links, at, subject) }
  }

  // Nothing outside the span changes.
  claim every at: Int {
    every subject: Subject {
      if not span.has(at) { @is_about(at, subject) == (old self).is_about(at, subject) }
    }
  }

  @cut_links(span, _ => true)
  @links.extend(links)
}

// Makes one link of two that meet at a place. A passage has to be one link for text that replaces
// it to be theirs.
pub fn Story.join_links(edit self, place: Size) {
  claim @text == old @text
  claim every at: Int {
    every subject: Subject { @is_about(at, subject) == (old self).is_about(at, subject) }
  }

  for left in @links.filter(link => link.span.end == place) {
    right = @links.first_where(it => it.span.start == place and it.subject == left.subject)
    joined = left.moved_to(left.span.start, (right else continue).span.end)
    @cut_links(joined.span, other => other == left.subject)
    @links.push(joined)
  }
}

pub fn Story.drop_links(edit self, is_dropped: fn(Link) -> Bool) {
  claim @text == old @text
  claim @links == (old @links).filter(link => not is_dropped(link))

  @links.retain(link => not is_dropped(link))
}

fn Story.cut_links(edit self, hole: Span, is_cut: fn(Subject) -> Bool) {
  require hole.lies_in(@text)
  claim @text == old @text
  claim every at: Int {
    every subject: Subject {
      @is_about(at, subject)
        == ((old self).is_about(at, subject) and not (hole.has(at) and is_cut(subject)))
    }
  }

  @links = @links.flat_map(link => if is_cut(link.subject) { link.around(hole) } else { [link] })
}

// The parts of a link that lie before and after a hole.
fn Link.around(self, hole: Span) -> List<Link> {
  if not @span.overlaps(hole) { return [self] }
  var parts = List<Link>()
  if @span.start < hole.start { parts.push(@moved_to(@span.start, hole.start)) }
  if hole.end < @span.end { parts.push(@moved_to(hole.end, @span.end)) }
  parts
}

fn Link.moved_to(self, start: Size, end: Size) -> Link {
  Link { span: Span { start, end }, subject: @subject }
}

// Changes the text, and moves the links with their words.
pub fn Story.apply(edit self, splice: Splice) {
  require splice.span.lies_in(@text)
  claim @text == old @text[..splice.span.start] + splice.text + old @text[splice.span.end..]

  // An edit never costs a link any of the text that the edit leaves standing.
  claim every link in old @links {
    every at in link.span.start..link.span.end {
      splice.span.has(at) or @is_about(place_after(at, splice), link.subject)
    }
  }

  // Nor does it give that text a link that it didn't have.
  claim every at in 0..old @text.size {
    every subject: Subject {
      if not splice.span.has(at) {
        @is_about(place_after(at, splice), subject) == (old self).is_about(at, subject)
      }
    }
  }

  // The new text is about whoever's passage it replaces any of, or is typed into.
  claim every link in old @links {
    every at in splice.span.start..splice.span.start + splice.text.size {
      if link.span.overlaps(splice.span) { @is_about(at, link.subject) }
    }
  }

  // A line that's typed at the edge of a source's passage is theirs too.
  claim every link in old @links {
    every at in splice.span.start..splice.span.start + splice.text.size {
      if link.subject != :someone_else
          and link.span.touches(splice.span)
          and not splice.text.has('\n') {
        @is_about(at, link.subject)
      }
    }
  }

  // What's added at the end of a source's passage is theirs as far as its first line break.
  claim every at in 0..splice.text.size {
    every source: SourceId {
      if splice.span.size() == 0 and not (old self).is_about(splice.span.start, :source(source)) {
        @is_about(splice.span.start + at, :source(source))
          == ((old self).is_about(splice.span.start - 1, :source(source))
            and not splice.text.bytes[..at + 1].has('\n'))
      }
    }
  }

  // It's about nobody else, and "someone else" doesn't spread past its passage's edge.
  claim every at in splice.span.start..splice.span.start + splice.text.size {
    every subject: Subject {
      if @is_about(at, subject) {
        any link in old @links {
          link.subject == subject
            and (link.span.overlaps(splice.span)
              or (subject != :someone_else and link.span.touches(splice.span)))
        }
      }
    }
  }

  text = @text[..splice.span.start] + splice.text + @text[splice.span.end..]
  self = Story { text, links: @links.filter_map(link => link.after(splice)) }
}

pub fn Story.spliced(self, splice: Splice) -> Story {
  var edited = copy self
  edited.apply(splice)
  edited
}

// Makes a splice whose text, if it has any, stands for the last character that it replaces. So a
// capital has just the links of its small letter, and none from the words that were cut before it.
pub fn Story.shortened(self, splice: Splice) -> Story {
  require splice.span.lies_in(@text)
  claim result.text == @text[..splice.span.start] + splice.text + @text[splice.span.end..]
  claim every at in 0..@text.size {
    every subject: Subject {
      splice.span.has(at)
        or result.is_about(place_after(at, splice), subject) == @is_about(at, subject)
    }
  }

  claim every at in splice.span.start..splice.span.start + splice.text.size {
    every subject: Subject {
      splice.span.size() == 0
        or result.is_about(at, subject) == @is_about(splice.span.end - 1, subject)
    }
  }

  var edited = @spliced(splice)
  edited.cut_links(splice.new_span(), subject => not @is_about(splice.span.end - 1, subject))
  edited
}

// Where a byte that a splice leaves standing is afterward.
pub spec fn place_after(at: Int, splice: Splice) -> Int {
  if at < splice.span.start {
    at
  } else {
    at - splice.span.end + splice.span.start + splice.text.size
  }
}

// New text joins any source's passage that it touches, so that a detail which is typed at the edge
// is counted. A line break stops that. Someone else's passage hides details, so it doesn't spread.
fn Link.after(self, splice: Splice) -> Link? {
  (from, to) = (splice.span.start, splice.span.end)
  new_end = from + splice.text.size
  if @span.end < from { return self }
  if to < @span.start {
    return @moved_to(@span.start - to + new_end, @span.end - to + new_end)
  }

  spreads = @subject != :someone_else
  var start = min(@span.start, from), end = max(@span.end, to) - to + new_end
  if to == @span.start {
    start = new_end - (if spreads { last_line_size(splice.text) } else { 0 })
  }

  if from == @span.end {
    end = from + (if spreads { first_line_size(splice.text) } else { 0 })
  }

  if start < end { @moved_to(start, end) } else { none }
}

fn first_line_size(text: Str) -> Size { text.find('\n') else text.size }

fn last_line_size(text: Str) -> Size {
  if text.find_last('\n') is some(at) { text.size - at - 1 } else { text.size }
}
