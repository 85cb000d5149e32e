// Works out every figure that the page shows about a source.
import ./clues
import ./crowd { Crowd, Detail, Topic }
import ./mentions { Mention }
import ./notebook { Notebook }
import ./story { SourceId }
import ./verdict { Limit, Verdict }

// A detail, each place that gives it, and how many fit once a reader knows it and those before it.
pub data Step { detail: Detail, mentions: List<Mention>, count: Int }

// Mentions under one topic that can't all be about one person.
pub data Clash { key topic: Topic, mentions: List<Mention> }

pub data Assessment {
  key source: SourceId,
  limit: Limit,
  staff: Int,
  crowd: Crowd,
  verdict: Verdict,
  steps: List<Step>,
  clashes: List<Clash>,
}

// `found` has all of the story's mentions, which are looked for just once for all the sources.
pub fn assess(notebook: Notebook, found: [Mention], source: SourceId) -> Assessment {
  spec groups = notebook.workplace.groups()
  spec mentioned = clues.about(notebook.story, found, source)
  claim result.crowd.count == crowd.count(groups, clues.details(mentioned))

  // Every mention of the source counts against the crowd, wherever in the story it is.
  claim every mention in mentioned {
    result.crowd.count <= crowd.fitting_alone(groups, mention.detail)
  }

  claim if result.crowd.count <= notebook.limit(source) { result.verdict.is_warning }
  claim every i in 1..result.steps.size { result.steps[i].count <= result.steps[i - 1].count }
  claim if result.steps.last() is some(last) { last.count == result.crowd.count }

  staff_groups = notebook.workplace.groups()
  own = clues.about(notebook.story, found, source)
  details = clues.details(own)
  counts = crowd.narrowing(staff_groups, details)
  steps = List.filled_by(details.size, i => Step {
    detail: details[i],
    mentions: own.filter(mention => mention.detail == details[i]),
    count: counts[i],
  })

  (staff, fitting, limit) =
    (crowd.count(staff_groups, []), crowd.of(staff_groups, details), notebook.limit(source))
  Assessment {
    source,
    limit,
    staff,
    crowd: fitting,
    verdict: verdict.judge(fitting.count, staff, limit, has_details: not details.is_empty()),
    steps,
    clashes: clashes(own, crowd.clashing(details)),
  }
}

// A broad phrase that suits each of the others is left out, unless it takes them all to clash.
fn clashes(mentioned: [Mention], clashing: [Detail]) -> List<Clash> {
  Set.of(clashing.map(detail => detail.topic)).keys().map(topic => {
    details = clashing.filter(detail => detail.topic == topic)
    opposed =
      details.filter(one => details.any(other => not one.kinds.any(kind => other.kinds.has(kind))))
    quoted = if opposed.is_empty() { details } else { opposed }
    Clash { topic, mentions: mentioned.filter(mention => quoted.has(mention.detail)) }
  })
}
