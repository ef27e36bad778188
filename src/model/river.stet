// What lies downstream of a dam. Each dam names just the next one, so rivers join but never split.
import ./dam { Dam }

pub type Dams = Map<Text, Dam>  // by id

fn next_id(dams: Dams, id: Str) -> Text? { dams.get(id)?.next_id }

// Returns the ids of the dams downstream of this one, nearest first. If the river runs in a circle,
// this goes round it once.
pub fn below(dams: Dams, id: Str) -> List<Text> {
  // It has each dam downstream once, however far away, and no other.
  claim lists_downstream(result, SpecMap.of(dams), id)
  claim counts_downstream(result.size, SpecMap.of(dams), id)

  // It begins at the next dam, follows the river, and doesn't stop while there's a dam left.
  claim result.first() == next_id(dams, id)
  claim every i in 1..result.size { next_id(dams, result[i - 1]) == result[i] }
  claim every passed in result {
    if next_id(dams, passed) is some(next) { result.has(next) }
  }

  var found = List<Text>(), seen = Set<Text>(), next = next_id(dams, id)
  while next is some(current) and not seen.has(current) {
    invariant every passed: Text { seen.has(passed) == found.has(passed) }
    invariant found.all_distinct(it => it)
    invariant next_id(dams, id) == if found.is_empty() { next } else { found.first() }
    invariant if found.last() is some(last) { next == next_id(dams, last) }

    // Only `next` can lead on to a dam that hasn't been found.
    invariant every passed in found {
      if next_id(dams, passed) is some(lower) { found.has(lower) or next == lower }
    }

    _ = seen.add(current)
    found.push(current)
    next = next_id(dams, current)
  }

  proof course_lists_downstream(found, SpecMap.of(dams), id)
  found
}

pub fn runs_in_circle(dams: Dams, id: Str) -> Bool { below(dams, id).has(id) }

// A dam that has a concern, and those that its water would reach.
pub data Threat { source_id: Text, below: List<Text> }

pub fn threats(dams: Dams, concerned: [Text]) -> List<Threat> {
  claim every id: Text {
    concerned.has(id) == any threat in result { threat.source_id == id }
  }

  claim every threat in result {
    lists_downstream(threat.below, SpecMap.of(dams), threat.source_id)
  }

  concerned.map(id => Threat { source_id: id, below: below(dams, id) })
}

// Returns the ids of the dams that threaten this one.
pub fn sources_above(threats: [Threat], id: Str) -> List<Text> {
  claim every source_id: Text {
    result.has(source_id)
      == any threat in threats { threat.source_id == source_id and threat.below.has(id) }
  }

  threats.filter(threat => threat.below.has(id)).map(threat => threat.source_id)
}

// ## The rules, for claims
// These take a SpecMap, so that they can describe the saved table as well as a copy of part of it.

// The dam that water from this one reaches after passing `between` others.
spec fn reached(dams: SpecMap<Text, Dam>, id: Text, between: Size) -> Text? {
  claim if result is not none { dams.has(id) }

  if between == 0 { return dams.get(id)?.next_id }
  dams.get(try reached(dams, id, between - 1))?.next_id
}

pub spec fn flows_to(dams: SpecMap<Text, Dam>, upper_id: Text, lower_id: Text) -> Bool {
  opaque

  claim if result { dams.has(upper_id) }

  any between: Size { reached(dams, upper_id, between) == lower_id }
}

pub spec fn lists_downstream(ids: [Text], dams: SpecMap<Text, Dam>, upper_id: Text) -> Bool {
  ids.all_distinct(id => id) and every id: Text { ids.has(id) == flows_to(dams, upper_id, id) }
}

pub spec fn counts_downstream(count: Int, dams: SpecMap<Text, Dam>, upper_id: Text) -> Bool {
  opaque

  any ids: List<Text> { lists_downstream(ids, dams, upper_id) and ids.size == count }
}

proof fn course_lists_downstream(course: [Text], dams: SpecMap<Text, Dam>, id: Text) {
  require course.size <= 1 << 56 and course.all_distinct(it => it)
  require course.first() == dams.get(id)?.next_id
  require every i in 1..course.size { dams.get(course[i - 1])?.next_id == course[i] }
  require every passed in course {
    if dams.get(passed)?.next_id is some(next) { course.has(next) }
  }

  claim lists_downstream(course, dams, id)

  prove every i in 0..course.size { reached(dams, id, i) == course[i] }
  prove every between in 0..=1 << 56 {
    if reached(dams, id, between) is some(lower_id) { course.has(lower_id) }
  }
}

// Whether `part` is some of the dams in `whole`, with every listed dam below each of them.
pub spec fn has_whole_rivers(part: SpecMap<Text, Dam>, whole: SpecMap<Text, Dam>) -> Bool {
  every id: Text {
    if part.get(id) is some(dam) {
      whole.get(id) == dam and if dam.next_id is some(next) { part.has(next) == whole.has(next) }
    }
  }
}

pub proof fn flows_alike(part: SpecMap<Text, Dam>, whole: SpecMap<Text, Dam>, id: Text) {
  require has_whole_rivers(part, whole) and part.has(id) == whole.has(id)

  claim every lower_id: Text {
    flows_to(part, id, lower_id) == flows_to(whole, id, lower_id)
  }

  claim every count: Int {
    if counts_downstream(count, part, id) { counts_downstream(count, whole, id) }
  }

  // Each step down the river reaches the same dam in both, and stays within `part`.
  prove every between in 0..=1 << 56 {
    reached(part, id, between) == reached(whole, id, between)
      and if reached(part, id, between) is some(next) { part.has(next) == whole.has(next) }
  }
}
