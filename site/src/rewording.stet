// Broadens what a story says about a source, one topic at a time.
import ./crowd { Detail, Topic }
import ./cuts { Edit }
import ./glyphs
import ./grammar
import ./mentions { Mention }
import ./story { Span, Story }
import ./words
import ./workplace { Column, Workplace }

// A broader phrase for a topic. If `kinds` is none, it's true of everyone. A built-in gendered word
// has a stand-in of its own. The `spared` details are left as they are.
pub data Broadening {
  topic: Topic,
  phrase: Text,
  kinds: List<Text>?,
  leaves_gap: Bool = false,
  spared: List<Detail> = [],
}

// Words that were replaced, and how many times. `after` is empty for a cut.
pub data Change { before: Text, after: Text, times: Int = 1 }

// The rewording of one mention and any that overlap it, in the story as it stood by then. `struck`
// has the words that the card lists for it.
pub data Step { before: Story, span: Span, made: Edit, struck: Span, after: Story }

// `replaced` has where the reworded mentions were, in the original story.
pub data Reworded {
  story: Story,
  changes: List<Change>,
  replaced: List<Span>,
  steps: ProofOnly<List<Step>>,
}

pub fn Broadening.broadens(self, detail: Detail) -> Bool {
  // The new phrase is true of whoever the old one was, so it doesn't make the story false.
  claim if result and @kinds is some(kinds) {
    every kind in detail.kinds { kinds.has(kind) }
  }

  // It's used whenever it's also true of more kinds, but never under another topic or if it's
  // spared.
  spec applies = @topic == detail.topic and not @spared.has(detail)
  claim if not applies { not result }
  claim if applies and @kinds is none { result }
  claim if applies and @kinds is some(kinds) and every kind in detail.kinds { kinds.has(kind) } {
    result == any kind in kinds { not detail.kinds.has(kind) }
  }

  if @topic != detail.topic or @spared.has(detail) { return false }
  kinds = @kinds else return true
  detail.kinds.all(kind => kinds.has(kind)) and kinds.any(kind => not detail.kinds.has(kind))
}

pub fn Broadening.is_within(self, other: Broadening) -> Bool {
  if @topic != other.topic { return false }
  theirs = other.kinds else return true
  @kinds is some(kinds) and kinds.all(kind => theirs.has(kind))
}

// What's left of a detail after some broadenings.
pub fn broadened(detail: Detail, plan: [Broadening]) -> Detail? {
  step = plan.first_where(it => it.broadens(detail)) else return detail
  Detail { topic: detail.topic, kinds: try step.kinds }
}

// The ways to broaden a topic. The last says nothing about it.
pub fn options(workplace: Workplace, topic: Topic) -> List<Broadening> {
  phrases = if topic is :column(id) { workplace.phrases(id) } else { [] }
  phrases
      .filter(it => it.kinds.size > 1)
      .map(it => Broadening { topic, phrase: glyphs.as_seen(it.phrase).trim(), kinds: it.kinds })
    + [dropping(workplace, topic)]
}

// The plan that leaves none of these details.
pub fn dropping_all(workplace: Workplace, details: [Detail]) -> List<Broadening> {
  claim every detail in details { broadened(detail, result) is none }

  Set.of(details.map(detail => detail.topic)).keys().map(topic => dropping(workplace, topic))
}

// The same, but with a gap marked in each detail's place, and no new words.
pub fn omitting_all(details: [Detail]) -> List<Broadening> {
  claim every detail in details { broadened(detail, result) is none }

  Set.of(details.map(detail => detail.topic))
    .keys()
    .map(topic => Broadening { topic, phrase: "", kinds: none, leaves_gap: true })
}

fn dropping(workplace: Workplace, topic: Topic) -> Broadening {
  claim result.topic == topic and result.kinds is none and result.spared.is_empty()

  entered = if topic == :gender { "person" } else { column_of(workplace, topic)?.catch_all else "" }
  catch_all = Text(glyphs.as_seen(entered).trim())
  is_telling = not catch_all.is_empty() and not mentions.find(catch_all, workplace).is_empty()
  Broadening { topic, phrase: if is_telling { "" } else { catch_all }, kinds: none }
}

fn column_of(workplace: Workplace, topic: Topic) -> read Column? {
  :column(id) = topic else return none
  workplace.columns.get(id)
}

// Nothing has changed but these mentions, one at a time. `Story.apply` and `Story.shortened` then
// say that the other words keep their links, and which links the new ones have.
pub spec fn changes_only_mentions(
  mentioned: [Mention],
  original: Story,
  reworded: Story,
  steps: [Step],
) -> Bool {
  reworded == version(original, steps, steps.size) and every i, step in steps {
    step.before == version(original, steps, i) and rewords_only(mentioned, original, step)
  }
}

spec fn version(original: Story, steps: [Step], count: Int) -> Story {
  if 0 < count <= steps.size { steps[count - 1].after } else { original }
}

spec fn rewords_only(mentioned: [Mention], original: Story, step: Step) -> Bool {
  is_all_mentioned(step.span, mentioned)
    and is_same_up_to(step.span.end, original.text, step.before.text)
    and cuts.keeps_to_detail(step.before.text, step.span, mentioned, step.made)
    and step.after == step.made.applied_to(step.before)
}

// Each step's words are struck out, though one line does for those that differ only by capitals or
// a leading article. `cuts.keeps_to_detail` says that a cut takes no other words.
pub spec fn shows_all(changes: [Change], steps: [Step]) -> Bool {
  opaque
  every step in steps {
    has_all_taken(step.before.text, step.span, step.made, step.struck) and any change in changes {
      is_alike(change.before, words_in(step.before.text, step.struck))
    }
  }
}

// Whatever is struck out stands in the draft, word for word.
pub spec fn strikes_out_only(draft: Str, changes: [Change]) -> Bool {
  every change in changes { draft.contains(change.before) }
}

// It has the mention, and any preposition or article before it that the edit doesn't put back.
spec fn has_all_taken(text: Str, span: Span, made: Edit, struck: Span) -> Bool {
  opaque
  text.size <= Size.max_items() and struck.end >= span.end and match made {
    :cut(cut) => struck.start == cut.words.start
    :put(splice) | :move_up(splice) => struck.start == splice.span.start
      or (struck.start == span.start
        and text.slice(splice.span.start, span.start) is some(lead)
        and if glyphs.as_seen(lead) returns seen { splice.text.starts_with(seen) })
  }
}

spec fn words_in(text: Str, span: Span) -> Str {
  if text.size > Size.max_items() { "" } else { text.slice(span.start, span.end) else "" }
}

spec fn is_alike(phrase: Str, other: Str) -> Bool {
  opaque
  gist(phrase) returns _ and gist(other) returns _ and gist(phrase) == gist(other)
}

spec fn is_all_mentioned(span: Span, mentioned: [Mention]) -> Bool {
  span.start < span.end and every at in span.start..span.end {
    any mention in mentioned { mention.span.has(at) }
  }
}

spec fn splits_none(span: Span, mentioned: [Mention]) -> Bool {
  every mention in mentioned {
    not span.overlaps(mention.span) or span.contains(mention.span)
  }
}

spec fn is_same_up_to(end: Int, first: [u8], second: [u8]) -> Bool {
  0 <= end <= first.size and end <= second.size and first[..end] == second[..end]
}

pub fn apply(
  story: Story,
  workplace: Workplace,
  mentioned: [Mention],
  plan: [Broadening],
) -> Reworded {
  claim changes_only_mentions(mentioned, story, result.story, result.steps)
  claim result.replaced == result.steps.map(step => step.span)
  claim shows_all(result.changes, result.steps)
  claim strikes_out_only(story.text, result.changes)

  // No mention is reworded in part. The page couldn't read what was left of it, but a reader could.
  claim every span in result.replaced { splits_none(span, mentioned) }
  claim every span in result.replaced {
    any mention in mentioned {
      span.contains(mention.span) and plan.any(step => step.broadens(mention.detail))
    }
  }

  nouns = cuts.nouns(workplace)
  var reworded = story, untouched = story.text.size, later: Edit? = none
  var changes = List<Change>(), replaced = List<Span>()
  spec var steps = List<Step>()

  // Going from the end keeps the earlier mentions' places right.
  for mention in reverse mentioned {
    invariant is_same_up_to(untouched, story.text, reworded.text)

    // Each pass adds one step, or changes nothing.
    invariant changes_only_mentions(mentioned, story, reworded, steps)
    invariant changes.size == steps.size
      and every i, it in steps { changes[i].before == words_in(it.before.text, it.struck) }
    invariant every it in steps { has_all_taken(it.before.text, it.span, it.made, it.struck) }
    invariant strikes_out_only(story.text, changes)

    step = plan.first_where(it => it.broadens(mention.detail)) else continue
    span = words_to_replace(mention, mentioned) else continue
    if span.end > untouched { continue }

    // In "told her in oncology things", "her" mustn't come to own the things.
    end = if cuts.ended_phrase(reworded.text, span, later) { span.end } else { reworded.text.size }
    phrase = phrase_for(reworded.text[..end], mention, step)
    made: Edit = if step.leaves_gap {
      :put(grammar.omit(reworded.text, span))
    } else if phrase.is_empty() {
      cuts.cut(reworded.text, span, mentioned, cuts.is_before_noun(story.text, span, nouns), later)
    } else {
      :put(grammar.replace(reworded.text, span, phrase))
    }

    (struck, after) = listing(reworded.text, span, made, untouched)
    changes.push(Change { before: words_of(story.text, struck), after })
    replaced.push(span)
    spec before = reworded
    reworded = made.applied_to(reworded)
    spec steps = steps + [Step { before, span, made, struck, after: reworded }]
    untouched = made.splice().span.start
    later = made
  }

  lines = without_repeats(changes.reversed())
  prove every change in changes {
    any line in lines { is_alike(line.before, change.before) }
  }

  prove every i in 0..steps.size {
    any line in lines { is_alike(line.before, changes[i].before) }
  }

  Reworded { story: reworded, changes: lines, replaced, steps: proof_only(steps) }
}

// The words that a card lists for an edit, and what it says takes their place. Past `untouched`,
// the text is no longer the draft's.
fn listing(text: Str, span: Span, made: Edit, untouched: Size) -> (Span, Text) {
  proved require span.end <= untouched and made.splice().span.contains(span)
  claim result.0.end <= untouched and has_all_taken(text, span, made, result.0)

  match made {
    :cut(cut) => (Span { ..cut.words, end: span.end }, "")
    :put(splice) | :move_up(splice) if splice.span.end <= untouched => (splice.span, splice.text)
    :put(splice) => (Span { ..splice.span, end: span.end }, splice.text)

    // The word that moves up isn't as the draft has it, so only a change of article is listed.
    :move_up(splice) => {
      article = glyphs.as_seen(text[splice.span.start..span.start])
      if splice.text.starts_with(article) { return (span, "") }
      (Span { ..splice.span, end: span.end }, splice.text.cut(' ').0)
    }
  }
}

fn words_of(draft: Str, span: Span) -> Str {
  claim draft.contains(result) and result == words_in(draft, span)

  part = span.of(draft)
  prove appears_at(draft, part, span.start)
  part
}

// Mentions that overlap are replaced together, by the new phrase for one that ends them. That's
// the noun, as "shift lead" is in "night shift lead". It's none for a mention that ends earlier.
fn words_to_replace(mention: Mention, mentioned: [Mention]) -> Span? {
  proved require mentioned.has(mention)
  claim if result is some(span) {
    is_all_mentioned(span, mentioned)
      and splits_none(span, mentioned)
      and span.contains(mention.span)
  }

  if mention_across(mention.span.end, mentioned) is not none { return none }
  var span = copy mention.span
  while mention_across(span.start, mentioned) is some(earlier) {
    span = Span { ..span, start: earlier.span.start }
  }

  span
}

fn mention_across(at: Size, mentioned: [Mention]) -> read Mention? {
  mentioned.first_where(it => it.span.start < at < it.span.end)
}

fn phrase_for(text: Str, mention: Mention, step: Broadening) -> Text {
  match mention.form {
    :gendered(word) => grammar.neutral(text, mention.span, word)
    :phrase(true) if not step.phrase.is_empty() => words.plural(step.phrase)
    :phrase(_) => step.phrase
  }
}

fn without_repeats(changes: [Change]) -> List<Change> {
  claim every change in changes {
    any line in result { is_alike(line.before, change.before) }
  }

  claim every line in result {
    any change in changes { line.before == change.before }
  }

  var by_words = Map<(Text, Text), Change>()
  for i, change in changes {
    invariant every key, line in by_words {
      gist(line.before) returns _ and gist(line.before) == key.0
    }

    invariant every it in changes[..i] {
      gist(it.before) returns _
        and gist(it.after) returns _
        and by_words.has((gist(it.before), gist(it.after)))
    }

    key = (gist(change.before), gist(change.after))
    by_words.get_or_insert(key, Change { ..change, times: 0 }).times += 1
  }

  by_words.values()
}

fn gist(phrase: Str) -> Text { words.without_article(glyphs.as_seen(phrase).lower_ascii()) }
