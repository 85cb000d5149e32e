// Counts the people who fit a set of details. This file knows nothing about stories or words.

// What a detail is about: gender, or one of the columns of the reporter's head counts.
pub type Topic = gender | column(Int)

// People whom the head counts can't tell apart. A topic that's missing from `kinds` is one that
// the reporter doesn't know for them.
pub data Group { size: u32, kinds: Map<Topic, Text> }

// Says that the source is one of these kinds, as "a boss" says manager or director.
pub data Detail { topic: Topic, kinds: List<Text> }

// The people who are known to fit, and the further ones who might if the gaps were filled in.
pub data Crowd { count: Int, unsure: Int }

fn Group.fits(self, detail: Detail) -> Bool {
  @kinds.get(detail.topic) is some(kind) and detail.kinds.has(kind)
}

fn Group.might_fit(self, detail: Detail) -> Bool { not @kinds.has(detail.topic) or @fits(detail) }

fn Group.fitting(self, details: [Detail]) -> Int {
  if details.all(detail => @fits(detail)) { @size } else { 0 }
}

// A gap in the head counts never adds to this, since a guess mustn't make a source look hidden.
pub fn count(groups: [Group], details: [Detail]) -> Int {
  claim result == fitting_all(groups, details)
  claim every detail in details { result <= fitting_alone(groups, detail) }
  claim 0 <= result <= groups.sum(group => group.size)

  groups.sum(group => group.fitting(details))
}

pub spec fn fitting_all(groups: [Group], details: [Detail]) -> Int {
  groups.sum(group => if is_described(group, details) { group.size } else { 0 })
}

spec fn is_described(group: Group, details: [Detail]) -> Bool {
  every detail in details {
    any kind in detail.kinds { group.kinds.get(detail.topic) == kind }
  }
}

// How many would fit if this were the only detail.
pub spec fn fitting_alone(groups: [Group], detail: Detail) -> Int {
  groups.sum(group => if group.fits(detail) { group.size } else { 0 })
}

// The details that the published ones have given away, by leaving nobody who doesn't fit them.
pub fn already_out(groups: [Group], published: [Detail], details: [Detail]) -> List<Detail> {
  claim every detail in details {
    if published.has(detail) { result.has(detail) }
  }

  claim if published.is_empty() { result.is_empty() }

  if published.is_empty() { return [] }
  details.filter(detail => groups.all(it => it.fits(detail) or it.fitting(published) == 0))
}

// Whether anyone at all could fit, on the staff or not. A person is of one kind under each topic.
pub spec fn could_be_one_person(details: [Detail]) -> Bool {
  every detail in details {
    any kind in detail.kinds {
      every other in details { other.topic != detail.topic or other.kinds.has(kind) }
    }
  }
}

// The details of each topic under which no kind suits them all.
pub fn clashing(details: [Detail]) -> List<Detail> {
  claim result.is_empty() == could_be_one_person(details)

  claim every detail in result { not could_be_one_person(under(details, detail.topic)) }

  // Details that really are somebody's are never said to clash.
  claim every person: Group {
    if is_described(person, details) { result.is_empty() }
  }

  details.filter(
    detail => not detail.kinds.any(kind => details.all(it => it.allows(detail.topic, kind)))
  )
}

pub fn under(details: [Detail], topic: Topic) -> List<Detail> {
  details.filter(detail => detail.topic == topic)
}

fn Detail.allows(self, topic: Topic, kind: Text) -> Bool { @topic != topic or @kinds.has(kind) }

pub fn of(groups: [Group], details: [Detail]) -> Crowd {
  claim result.count == count(groups, details)

  known = count(groups, details)
  possible = groups.filter(group => details.all(detail => group.might_fit(detail)))
  Crowd { count: known, unsure: possible.sum(group => Int(group.size)) - known }
}

// The count after the first detail, after the first two, and so on.
pub fn narrowing(groups: [Group], details: [Detail]) -> List<Int> {
  claim result.size == details.size
  claim every i in 0..details.size { result[i] == count(groups, details[..i + 1]) }
  claim every i in 1..result.size { result[i] <= result[i - 1] }

  List.filled_by(details.size, i => count(groups, details[..i + 1]))
}

// This holds wherever the new details go, and in whatever order the old ones then stand.
pub proof fn more_details_never_add_people(
  groups: [Group],
  some_details: [Detail],
  more: [Detail],
) {
  require every detail in some_details { more.has(detail) }
  claim count(groups, more) <= count(groups, some_details)
}

pub proof fn more_details_never_end_a_clash(some_details: [Detail], more: [Detail]) {
  require every detail in some_details { more.has(detail) }
  require not could_be_one_person(some_details)
  claim not could_be_one_person(more)
}

// Saying a thing twice, or in another order, tells a reader nothing new.
pub proof fn only_the_set_of_details_matters(groups: [Group], first: [Detail], second: [Detail]) {
  require every detail in first { second.has(detail) }
  require every detail in second { first.has(detail) }
  claim count(groups, first) == count(groups, second)
}
