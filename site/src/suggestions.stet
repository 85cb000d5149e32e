// Searches for the gentlest rewordings that bring a source's crowd back above its limit.
import ./clues
import ./crowd { Detail, Group }
import ./mentions { Mention }
import ./pronoun_links { PronounLink }
import ./rewording { Broadening, Change }
import ./story { SourceId, Span, Story }
import ./verdict { Limit }
import ./workplace { Workplace }

const max_suggestions = 5

// The search runs at each keystroke, so it only builds on this many plans that still fall short.
const max_open_plans = 60

// After this many plans have fallen short on being read back, only the last resort is tried.
const max_misses = 10

// `story` is the whole story as it would be afterward. Only this file can pair it with a count.
pub type Suggestion {
  pub readonly plan: List<Broadening>,
  pub readonly story: Story,
  pub readonly changes: List<Change>,
  pub readonly count: Int,
  pub readonly pronoun_links: List<PronounLink> = [],
  replaced: List<Span>,
}

pub fn Suggestion.shown_count(self) -> Text {
  claim result == decimal_with_commas(@count)

  @count.with_commas()
}

data Plan { steps: List<Broadening>, count: Int }

// What every plan is tried on. `mentioned` has the source's mentions in `story`, which is the
// draft.
data Search {
  story: read Story,
  workplace: read Workplace,
  source: SourceId,
  mentioned: [Mention],
  published: [Detail],
}

// The search only proposes. Each count comes from rewording the story and reading it again, so it
// allows for a new phrase that happens to form a detail with the words beside it. `story` is the
// draft, and each count takes in the source's `published` details too.
pub fn find(
  story: Story,
  workplace: Workplace,
  source: SourceId,
  limit: Limit,
  published: [Detail] = [],
) -> List<Suggestion> {
  spec every_mention = mentions.find(story.text, workplace)
  spec own = clues.about(story, every_mention, source)
  spec asked = Search { story, workplace, source, mentioned: own, published }
  spec last_resort = asked.without_details(limit)
  spec said = clues.details(own, known: published)
  spec count_now = crowd.fitting_all(workplace.groups(), said)
  spec is_one_person = crowd.could_be_one_person(said)
  claim every suggestion in result {
    suggestion.count == clues.count(suggestion.story, workplace, source, published: published)
  }

  // No rewording takes back what's printed.
  claim every suggestion in result {
    limit < suggestion.count <= crowd.fitting_all(workplace.groups(), published)
  }

  // Only the last resort changes words whose details are all out already.
  spec known = crowd.already_out(workplace.groups(), published, said)
  claim result == [last_resort]
    or every suggestion in result { changes_only_news(suggestion, own, known) }

  // The count comes from the new words, and not from a detail that the page has lost track of, as
  // it would if a cut took the link that a pronoun depends on.
  claim every suggestion in result { allows_for_all(suggestion, own, workplace.groups()) }

  // No pronoun that's left is taken from a source or given to one, whoever that source is.
  claim every suggestion in result { suggestion.keeps_pronouns(story, every_mention, workplace) }

  // Only the source's own mentions are reworded, and no other words but pronouns are linked anew.
  // The suggestion lists just what it takes out, and marks what it takes from a quotation.
  claim every suggestion in result { does_as_listed(suggestion, own, story, workplace) }

  // Even they are left alone unless there's no other suggestion.
  claim every suggestion in result { suggestion.pronoun_links.is_empty() or result.size == 1 }

  // A rewording takes every mention for the source, so it would give them another person's deeds.
  claim result.is_empty() or is_one_person

  // Otherwise a crowd that's too small gets a suggestion, if dropping every detail would do.
  claim if asked.without_details(limit) returns last
      and is_one_person
      and count_now <= limit
      and last.count > limit {
    not result.is_empty()
  }

  claim if count_now > limit { result.is_empty() }

  groups = workplace.groups()
  all_mentions = mentions.find(story.text, workplace)
  mentioned = clues.about(story, all_mentions, source)
  details = clues.details(mentioned, known: published)
  if not crowd.clashing(details).is_empty() { return [] }
  if crowd.count(groups, details) > limit or crowd.count(groups, published) <= limit { return [] }

  lone = clues.details(mentioned.filter(mention => stands_alone(mention, mentioned)))
  out = crowd.already_out(groups, published, details)
  search = Search { story, workplace, source, mentioned, published }
  var found = List<Suggestion>(), misses = 0
  for plan in plans(workplace, clues.details(mentioned), limit, published, out) {
    invariant every suggestion in found { changes_only_news(suggestion, own, out) }
    invariant every suggestion in found {
      limit < suggestion.count <= crowd.fitting_all(groups, published)
    }

    invariant every suggestion in found {
      suggestion.count == clues.count(suggestion.story, workplace, source, published: published)
    }

    invariant every suggestion in found { allows_for_all(suggestion, own, groups) }
    invariant every suggestion in found { does_as_listed(suggestion, own, story, workplace) }
    invariant every suggestion in found { suggestion.pronoun_links.is_empty() }
    invariant every suggestion in found {
      suggestion.keeps_pronouns(story, all_mentions, workplace)
    }

    if found.any(other => is_as_gentle(other.plan, plan.steps)) { continue }
    tried = search.reworded(plan.steps)
    if limit < tried.count <= Plan(plan.steps, groups, lone, published).count
        and tried.keeps_pronouns(story, all_mentions, workplace) {
      proof sparing(tried, mentioned, out)
      found.push(tried)
    } else {
      misses += 1
    }

    if found.size == max_suggestions or misses == max_misses { break }
  }

  if not found.is_empty() { return found.sorted_by(suggestion => -suggestion.count) }

  // Dropping every detail is the last resort, in case the search has cut off all that would work.
  last = search.without_details(limit)
  if last.count > limit { [last] } else { [] }
}

// The usual words and cuts come first. But they can give a new detail, as "server" may for
// "waitress", or join a pronoun that's nobody's to a source's sentence. Gaps are then left instead.
fn Search.without_details(self, limit: Limit) -> Suggestion {
  claim every mention in @mentioned { rewording.broadened(mention.detail, result.plan) is none }
  claim result.keeps_pronouns(@story, mentions.find(@story.text, @workplace), @workplace)
  claim does_as_listed(result, @mentioned, @story, @workplace)
  claim result.count == clues.count(result.story, @workplace, @source, published: @published)
  claim result.count <= crowd.fitting_all(@workplace.groups(), @published)

  // There are no gaps and no new links unless the usual words fall short without them.
  spec plain = @reworded(rewording.dropping_all(@workplace, clues.details(@mentioned)))
  claim if plain.count > limit
      and plain.keeps_pronouns(@story, mentions.find(@story.text, @workplace), @workplace) {
    result == plain
  }

  (found, details) = (mentions.find(@story.text, @workplace), clues.details(@mentioned))
  usual = @with_pronoun_links(rewording.dropping_all(@workplace, details))
  if usual.count > limit and usual.keeps_pronouns(@story, found, @workplace) { return usual }

  gaps = @with_pronoun_links(rewording.omitting_all(details))
  if not gaps.keeps_pronouns(@story, found, @workplace) {
    panic("a gap makes no pronoun and joins no sentences, so links hold each one that it moves")
  }

  gaps
}

fn Search.with_pronoun_links(self, plan: List<Broadening>) -> Suggestion {
  claim result.plan == plan and does_as_listed(result, @mentioned, @story, @workplace)
  claim result.count == clues.count(result.story, @workplace, @source, published: @published)
  claim result.count <= crowd.fitting_all(@workplace.groups(), @published)

  found = mentions.find(@story.text, @workplace)
  var it = @reworded(plan)
  if it.keeps_pronouns(@story, found, @workplace) { return it }
  before = it.left_of(found).filter(mention => mention.is_pronoun())
  after = mentions.find(it.story.text, @workplace).filter(mention => mention.is_pronoun())
  it.pronoun_links = pronoun_links.add(edit it.story, after, @story, before)
  it.count = clues.count(it.story, @workplace, @source, published: @published)
  it
}

fn Search.reworded(self, plan: List<Broadening>) -> Suggestion {
  claim result.plan == plan
    and result.story == rewording.apply(@story, @workplace, @mentioned, plan).story
  claim result.replaced == rewording.apply(@story, @workplace, @mentioned, plan).replaced
  claim does_as_listed(result, @mentioned, @story, @workplace) and result.pronoun_links.is_empty()
  claim follows_plan(result, @mentioned)
  claim result.count == clues.count(result.story, @workplace, @source, published: @published)
  claim result.count <= crowd.fitting_all(@workplace.groups(), @published)

  reworded = rewording.apply(@story, @workplace, @mentioned, plan)
  count = clues.count(reworded.story, @workplace, @source, published: @published)
  Suggestion {
    plan,
    story: reworded.story,
    changes: reworded.changes,
    count,
    replaced: reworded.replaced,
  }
}

// A cut can take the whole of a link, and the pronouns that it carried would then change hands.
// `found` has all of the original story's mentions.
fn Suggestion.keeps_pronouns(
  self,
  original: Story,
  found: [Mention],
  workplace: Workplace,
) -> Bool {
  left = @left_of(found)
  found_now = mentions.find(@story.text, workplace)
  original.sources().all(
    it => clues.pronouns_about(original, left, it) == clues.pronouns_about(@story, found_now, it)
  )
}

fn Suggestion.left_of(self, found: [Mention]) -> List<Mention> {
  found.filter(mention => not @replaced.any(span => span.overlaps(mention.span)))
}

// It rewords only these mentions, lists just what it takes out, and links only pronouns anew.
spec fn does_as_listed(
  suggestion: Suggestion,
  mentioned: [Mention],
  story: Story,
  workplace: Workplace,
) -> Bool {
  opaque
  reworded = rewording.apply(story, workplace, mentioned, suggestion.plan)
  rewording.changes_only_mentions(mentioned, story, reworded.story, reworded.steps)
    and rewording.shows_all(suggestion.changes, reworded.steps)
    and rewording.strikes_out_only(story.text, suggestion.changes)
    and pronoun_links.is_same_apart_from(suggestion.pronoun_links, suggestion.story, reworded.story)
    and every link in suggestion.pronoun_links {
      any it in mentions.find(reworded.story.text, workplace) {
        it.is_pronoun() and it.span == link.span
      }
    }
}

spec fn changes_only_news(suggestion: Suggestion, mentioned: [Mention], out: [Detail]) -> Bool {
  opaque
  every span in suggestion.replaced {
    any mention in mentioned { span.contains(mention.span) and not out.has(mention.detail) }
  }
}

spec fn follows_plan(suggestion: Suggestion, mentioned: [Mention]) -> Bool {
  opaque
  every span in suggestion.replaced {
    any mention in mentioned {
      span.contains(mention.span) and suggestion.plan.any(step => step.broadens(mention.detail))
    }
  }
}

proof fn sparing(suggestion: Suggestion, mentioned: [Mention], out: [Detail]) {
  require follows_plan(suggestion, mentioned) and every_step_spares(suggestion.plan, out)
  claim changes_only_news(suggestion, mentioned, out)
}

// The count is no more than fit each mention, in the words that the plan gives it or leaves it.
spec fn allows_for_all(suggestion: Suggestion, mentioned: [Mention], groups: [Group]) -> Bool {
  every mention in mentioned {
    if stands_alone(mention, mentioned)
        and rewording.broadened(mention.detail, suggestion.plan) is some(said) {
      suggestion.count <= crowd.fitting_alone(groups, said)
    }
  }
}

// To reword "manager" takes all of "veteran manager", so only other mentions have to outlast it.
fn stands_alone(mention: Mention, mentioned: [Mention]) -> Bool {
  mentioned.all(other => not other.span.overlaps(mention.span) or other == mention)
}

// The plans that look as if they'd work, with the gentlest first.
fn plans(
  workplace: Workplace,
  details: [Detail],
  limit: Limit,
  published: [Detail],
  spared: List<Detail>,
) -> List<Plan> {
  claim every plan in result { every_step_spares(plan.steps, spared) }

  groups = workplace.groups()
  var open: List<Plan> = [Plan([], groups, details, published)], working = List<Plan>()
  for topic in Set.of(details.map(detail => detail.topic)) {
    invariant every plan in open { every_step_spares(plan.steps, spared) }
    invariant every plan in working { every_step_spares(plan.steps, spared) }

    options = rewording.options(workplace, topic)
      .map(option => Broadening { ..option, spared })
      .filter(option => details.any(detail => option.broadens(detail)))
    prove every option in options { option.spared == spared }
    longer = open.flat_map(
      plan => options.map(option => Plan(copy plan.steps + [option], groups, details, published))
    )
    prove every plan in longer { every_step_spares(plan.steps, spared) }
    working.append(longer.filter(plan => plan.count > limit))
    open.append(longer.filter(plan => plan.count <= limit))
    open.sort_by(plan => (-plan.count, plan.steps.size))
    open.truncate(max_open_plans)
  }

  working.sorted_by(plan => (plan.steps.size, plan.breadth()))
}

spec fn every_step_spares(plan: [Broadening], spared: [Detail]) -> Bool {
  every step in plan { step.spared == spared }
}

fn Plan.new(
  steps: List<Broadening>,
  groups: [Group],
  details: [Detail],
  published: [Detail],
) -> Plan {
  claim result.steps == steps
  claim every detail in details {
    if rewording.broadened(detail, steps) is some(said) {
      result.count <= crowd.fitting_alone(groups, said)
    }
  }

  Plan {
    steps,
    count: crowd.count(
      groups,
      published + details.filter_map(it => rewording.broadened(it, steps)),
    ),
  }
}

// How many topics the plan drops, and then how many kinds its other phrases take in.
fn Plan.breadth(self) -> (Int, Int) {
  (@steps.count(step => step.kinds is none), @steps.sum(step => step.kinds?.size else 0))
}

fn is_as_gentle(plan: [Broadening], other: [Broadening]) -> Bool {
  plan.all(step => other.any(theirs => step.is_within(theirs)))
}
