// Reads a quotation mark by what's on each side of it.
import unicode
import ./glyphs
import ./prose
import ./story { Span }

// The last two could be an apostrophe or a sign for inches, as in "the nurses’ station". They're
// likelier to be one before a word than before punctuation.
pub type Role = opens | closes | seems_to_close | seems_not_to_close

pub data Mark { at: Size, is_double: Bool, role: Role }

// Plain apostrophes are left out.
pub fn find(text: Str, span: Span) -> List<Mark> {
  var marks = List<Mark>()
  for i, byte in span.of(text).bytes {
    // The curly marks begin with the last of these bytes.
    if byte is '"' | '\'' | 0xe2 and mark_at(text, span.start + i) is some(mark) {
      marks.push(mark)
    }
  }

  marks
}

pub fn mark_at(text: Str, at: Size) -> Mark? {
  var rest = text[at..]
  c = try rest.next_char()
  if c is not '“' | '”' | '"' | '‘' | '’' | '\'' { return none }
  is_double = c is '“' | '”' | '"'
  if c is '“' | '‘' { return Mark { at, is_double, role: :opens } }

  (before, after) =
    (unicode.split_suffix_where(text[..at], glyphs.is_unseen).0, glyphs.skip_unseen(rest))
  if not is_double and is_apostrophe(before, c, after) { return none }
  role: Role = if opens(last_char(before), c, after) {
    :opens
  } else if not could_be_part_of_word(before, is_double) {
    :closes
  } else if is_before_more_words(after) {
    :seems_not_to_close
  } else {
    :seems_to_close
  }

  Mark { at, is_double, role }
}

// Whether a mark stands in the middle of a clause, as the second does in "the “purge” was over".
pub fn Mark.is_between_words(self, text: Str) -> Bool {
  before = unicode.split_suffix_where(text[..@at], glyphs.is_unseen).0
  ends_word(last_char(before))
    and is_before_more_words(text[@at + text[@at..].first_chars(1).size..])
}

// As in "it's", "’90s", "Inc.'s" and "rock 'n' roll".
fn is_apostrophe(before: Str, c: Char, after: Str) -> Bool {
  if ["'n", "’n"].any(it => before.ends_with(it)) { return true }
  if not unicode.is_word_char(first_char(after)) { return false }
  c == '’'
    or ends_word(last_char(before))
    or after.starts_with("n'")
    or (first_word(after) == "s" and not last_char(before).is_space())
}

// Software that curls marks as they're typed can get one after a dash the wrong way round.
fn opens(previous: Char, c: Char, after: Str) -> Bool {
  is_after_lead = previous is '-' | '–' | '—' | ':'
  if c is '”' | '’' {
    return (previous.is_space() or is_after_lead) and begins_speech(after)
  }

  previous.is_space()
    or previous is '(' | '['
    or (is_after_lead and not first_char(after).is_space())
    or unicode.is_word_char(first_char(after))
    or (not ends_word(previous) and begins_speech(after))
}

// It may begin "[They]" or "…and", but a footnote such as "[1]" comes after a quotation.
fn begins_speech(text: Str) -> Bool {
  (lead, rest) =
    unicode.split_prefix_where(text, c => c is '[' | '(' | '…' | '.' or glyphs.is_unseen(c))
  unicode.is_letter(first_char(rest))
    or (lead.has('[') and first_char(rest) == ']')
    or (lead.is_empty() and first_char(rest).is_digit())
}

// As in "nurses’", "goin’" and 6". A card may have put square brackets in the place of such a word.
fn could_be_part_of_word(before: Str, is_double: Bool) -> Bool {
  word = glyphs.as_seen(unicode.split_suffix_where(before, glyphs.is_in_word).1).lower_ascii()
  if 1 <= word.size <= 2 and word.bytes.all(byte => byte.is_digit()) { return true }
  has_lost_g = word.ends_with("in") and word is not "in" | "within" | "again" | "begin"
  not is_double and (word.ends_with("s") or has_lost_g or before.ends_with("]"))
}

fn is_before_more_words(after: Str) -> Bool {
  rest = glyphs.trim_start(after)
  first_char(glyphs.skip_unseen(after)).is_space()
    and (unicode.is_word_char(first_char(rest)) or first_char(rest) is '[' | '(' | '“' | '"')
    and not prose.has_blank_line(after[..after.size - rest.size])
}

fn ends_word(c: Char) -> Bool { unicode.is_word_char(c) or c == ']' }

fn first_word(text: Str) -> Text {
  glyphs.as_seen(unicode.split_prefix_where(text, glyphs.is_in_word).0)
}

// Either end of a text is read as a space.
fn first_char(text: Str) -> Char {
  var rest = text
  rest.next_char() else ' '
}

fn last_char(text: Str) -> Char {
  var rest = text
  rest.next_back() else ' '
}
