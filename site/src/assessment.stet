// Works out every figure that the page shows about a source.
import ./clues
import ./crowd { Crowd, Detail, Topic }
import ./mentions { Mention }
import ./notebook { Notebook }
import ./series { Printed, Sighting }
import ./story { SourceId }
import ./verdict { Limit, Verdict }

// A detail, each place that gives it, and how many fit once a reader knows it and those before it.
pub data Step { detail: Detail, sightings: List<Sighting>, count: Int }

// Mentions under one topic that can't all be about one person.
pub data Clash { key topic: Topic, sightings: List<Sighting> }

// The first steps are those of the `published` details.
pub data Assessment {
  key source: SourceId,
  limit: Limit,
  staff: Int,
  crowd: Crowd,
  verdict: Verdict,
  steps: List<Step>,
  clashes: List<Clash>,
  published: List<Detail>,
  published_count: Int,
}

// Whether the published details alone have brought the crowd down to the limit.
pub fn Assessment.is_too_late(self) -> Bool {
  not @published.is_empty() and @published_count <= @limit
}

// `found` has all of the draft's mentions, which are looked for just once for all the sources.
// `printed` is worked out beforehand too, so that typing doesn't read the published stories again.
pub fn assess(notebook: Notebook, found: [Mention], printed: Printed) -> Assessment {
  spec groups = notebook.workplace.groups()
  spec limit_set = notebook.limit(printed.source)
  spec mentioned = clues.about(notebook.story, found, printed.source)
  spec all_details = clues.details(mentioned, known: printed.details)
  claim result.source == printed.source and result.limit == limit_set
  claim result.crowd.count == crowd.count(groups, all_details)
  claim result.published == printed.details
  claim result.published_count == crowd.count(groups, printed.details)
  claim result.crowd.count <= result.published_count

  // Every mention of the source counts against the crowd, whichever story it's in.
  claim every mention in mentioned {
    result.crowd.count <= crowd.fitting_alone(groups, mention.detail)
  }

  claim every it in printed.sightings {
    result.crowd.count <= crowd.fitting_alone(groups, it.mention.detail)
  }

  claim if result.crowd.count <= limit_set { result.verdict.is_warning }
  claim every i in 1..result.steps.size { result.steps[i].count <= result.steps[i - 1].count }
  claim if result.steps.last() is some(last) { last.count == result.crowd.count }
  claim result.published.size <= result.steps.size
  claim every i, detail in printed.details { result.steps[i].detail == detail }

  // A clash is noted exactly when there is one, and the words that it quotes are the source's.
  claim result.clashes.is_empty() == crowd.could_be_one_person(all_details)
  claim every clash in result.clashes {
    clash.is_real() and every it in clash.sightings {
      printed.sightings.has(it) or (it.place == :draft and mentioned.has(it.mention))
    }
  }

  (source, staff_groups) = (printed.source, notebook.workplace.groups())
  own = clues.about(notebook.story, found, source)
  sightings = printed.sightings + series.at(:draft, own)
  details = clues.details(own, known: printed.details)
  counts = crowd.narrowing(staff_groups, details)
  steps = List.filled_by(details.size, i => Step {
    detail: details[i],
    sightings: sightings.filter(it => it.mention.detail == details[i]),
    count: counts[i],
  })

  (staff, fitting, limit) =
    (crowd.count(staff_groups, []), crowd.of(staff_groups, details), notebook.limit(source))
  Assessment {
    source,
    limit,
    staff,
    crowd: fitting,
    verdict: verdict.judge(fitting.count, staff, limit, has_details: not details.is_empty()),
    steps,
    clashes: clashes(sightings, details),
    published: printed.details,
    published_count: crowd.count(staff_groups, printed.details),
  }
}

// The clash's words really can't all be about one person.
spec fn Clash.is_real(self) -> Bool {
  not crowd.could_be_one_person(@sightings.map(it => it.mention.detail))
}

spec fn is_among(clash: Clash, sightings: [Sighting]) -> Bool {
  clash.is_real() and every it in clash.sightings { sightings.has(it) }
}

fn clashes(sightings: [Sighting], details: [Detail]) -> List<Clash> {
  proved require every detail in details {
    any it in sightings { it.mention.detail == detail }
  }

  claim result.is_empty() == crowd.could_be_one_person(details)
  claim every clash in result { is_among(clash, sightings) }

  topics = Set.of(crowd.clashing(details).map(detail => detail.topic)).keys()
  prove every topic in topics { not crowd.could_be_one_person(crowd.under(details, topic)) }
  topics.map(topic => clash(sightings, topic, crowd.under(details, topic)))
}

// A broad phrase that suits each of the others is left out, unless it takes them all to clash.
fn clash(sightings: [Sighting], topic: Topic, details: [Detail]) -> Clash {
  proved require not crowd.could_be_one_person(details)
  proved require every detail in details {
    detail.topic == topic and any it in sightings { it.mention.detail == detail }
  }

  claim is_among(result, sightings)

  opposed =
    details.filter(one => details.any(other => not one.kinds.any(kind => other.kinds.has(kind))))
  quoted = if opposed.is_empty() { details } else { opposed }
  chosen = sightings.filter(it => quoted.has(it.mention.detail))
  prove if opposed.first() is some(one) {
    any other in opposed {
      every kind in one.kinds { not other.kinds.has(kind) }
    }
  }

  proof crowd.more_details_never_end_a_clash(quoted, chosen.map(it => it.mention.detail))
  Clash { topic, sightings: chosen }
}
