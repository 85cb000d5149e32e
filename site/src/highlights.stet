// Cuts a story into runs of text that each have one look.
import ./assessment { Assessment }
import ./mentions { Mention }
import ./series { Place }
import ./story { SourceId, Span, Story }

pub type Mark = plain | detail | loose

pub data Run {
  text: Text,
  source: SourceId?,
  is_linked: Bool,
  is_someone_else: Bool,
  mark: Mark,
  is_target: Bool,
}

// Where a run is about several sources, it takes the first of them in `assessments`.
pub fn runs(
  story: Story,
  place: Place,
  assessments: [Assessment],
  loose: [Mention],
  target: Span?,
) -> List<Run> {
  details = assessments.flat_map(
    it => it.steps
      .flat_map(step => step.sightings.filter(seen => seen.place == place))
      .map(seen => (seen.mention.span, it.source))
  )
  var spans =
    story.links.map(link => link.span) + details.map(((span, _)) => span) + loose.map(it => it.span)
  if target is some(span) { spans.push(span) }
  var edges = Set.of(spans.map(span => span.start) + spans.map(span => span.end))
  edges.add(story.text.size)

  var found = List<Run>(), start = 0
  for end in edges.keys().sorted() {
    if end == start { continue }
    detail_of = details.first_where(((span, _)) => span.has(start))?.1
    passage_of = assessments.first_where(it => story.is_about(start, :source(it.source)))?.source
    found.push(Run {
      text: story.text[start..end],
      source: detail_of else passage_of,
      is_linked: passage_of is not none,
      is_someone_else: passage_of is none and story.is_about(start, :someone_else),
      mark: if detail_of is not none {
        :detail
      } else if loose.any(it => it.span.has(start)) {
        :loose
      } else {
        :plain
      },
      is_target: target is some(span) and span.has(start),
    })

    start = end
  }

  found
}
