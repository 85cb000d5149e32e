// Works out every figure that the page shows about a source.
import ./clues
import ./crowd { Crowd, Detail, Topic }
import ./mentions { Mention }
import ./notebook { Notebook }
import ./story { SourceId }
import ./verdict { Limit, Verdict }

// A detail, each place that gives it, and how many fit once a reader knows it and those before it.
pub data Step { detail: Detail, mentions: List<Mention>, count: Int }

// Mentions under one topic that can't all be about one person.
pub data Clash { key topic: Topic, mentions: List<Mention> }

pub data Assessment {
  key source: SourceId,
  limit: Limit,
  staff: Int,
  crowd: Crowd,
  verdict: Verdict,
  steps: List<Step>,
  clashes: List<Clash>,
}

// `found` has all of the story's mentions, which are looked for just once for all the sources.
pub fn assess(notebook: Notebook, found: [Mention], source: SourceId) -> Assessment {
  spec groups = notebook.workplace.groups()
  spec mentioned = clues.about(notebook.story, found, source)
  claim result.source == source and result.limit == notebook.limit(source)
  claim result.crowd.count == crowd.count(groups, clues.details(mentioned))

  // Every mention of the source counts against the crowd, wherever in the story it is.
  claim every mention in mentioned {
    result.crowd.count <= crowd.fitting_alone(groups, mention.detail)
  }

  claim if result.crowd.count <= notebook.limit(source) { result.verdict.is_warning }
  claim every i in 1..result.steps.size { result.steps[i].count <= result.steps[i - 1].count }
  claim if result.steps.last() is some(last) { last.count == result.crowd.count }

  // A clash is noted exactly when there is one, and the words that it quotes are the source's.
  claim result.clashes.is_empty() == crowd.could_be_one_person(clues.details(mentioned))
  claim every clash in result.clashes { is_among(clash, mentioned) }

  staff_groups = notebook.workplace.groups()
  own = clues.about(notebook.story, found, source)
  details = clues.details(own)
  counts = crowd.narrowing(staff_groups, details)
  steps = List.filled_by(details.size, i => Step {
    detail: details[i],
    mentions: own.filter(mention => mention.detail == details[i]),
    count: counts[i],
  })

  (staff, fitting, limit) =
    (crowd.count(staff_groups, []), crowd.of(staff_groups, details), notebook.limit(source))
  Assessment {
    source,
    limit,
    staff,
    crowd: fitting,
    verdict: verdict.judge(fitting.count, staff, limit, has_details: not details.is_empty()),
    steps,
    clashes: clashes(own, details),
  }
}

// The clash's words really can't all be about one person.
spec fn is_among(clash: Clash, mentioned: [Mention]) -> Bool {
  not crowd.could_be_one_person(clash.mentions.map(mention => mention.detail))
    and every mention in clash.mentions { mentioned.has(mention) }
}

fn clashes(mentioned: [Mention], details: [Detail]) -> List<Clash> {
  proved require every detail in details {
    any mention in mentioned { mention.detail == detail }
  }

  claim result.is_empty() == crowd.could_be_one_person(details)
  claim every clash in result { is_among(clash, mentioned) }

  topics = Set.of(crowd.clashing(details).map(detail => detail.topic)).keys()
  prove every topic in topics { not crowd.could_be_one_person(crowd.under(details, topic)) }
  topics.map(topic => clash(mentioned, topic, crowd.under(details, topic)))
}

// A broad phrase that suits each of the others is left out, unless it takes them all to clash.
fn clash(mentioned: [Mention], topic: Topic, details: [Detail]) -> Clash {
  proved require not crowd.could_be_one_person(details)
  proved require every detail in details {
    detail.topic == topic and any mention in mentioned { mention.detail == detail }
  }

  claim is_among(result, mentioned)

  opposed =
    details.filter(one => details.any(other => not one.kinds.any(kind => other.kinds.has(kind))))
  quoted = if opposed.is_empty() { details } else { opposed }
  mentions = mentioned.filter(mention => quoted.has(mention.detail))
  prove if opposed.first() is some(one) {
    any other in opposed {
      every kind in one.kinds { not other.kinds.has(kind) }
    }
  }

  proof crowd.more_details_never_end_a_clash(quoted, mentions.map(mention => mention.detail))
  Clash { topic, mentions }
}
