// What lies downstream of a dam. Each dam names just the next one, so rivers join but never split.
import ./dam { Dam }

pub type Dams = Map<Text, Dam>  // by id

fn next_id(dams: Dams, id: Str) -> Text? { dams.get(id)?.next_id }

// Returns the ids of the dams downstream of this one, nearest first. If the river runs in a circle,
// this goes round it once.
pub fn below(dams: Dams, id: Str) -> List<Text> {
  // It begins at the next dam, follows the river, and doesn't stop while there's a dam left.
  claim result.first() == next_id(dams, id)
  claim every i in 1..result.size { next_id(dams, result[i - 1]) == result[i] }
  claim every passed in result {
    if next_id(dams, passed) is some(next) { result.has(next) }
  }

  var found = List<Text>(), seen = Set<Text>(), next = next_id(dams, id)
  while next is some(current) and not seen.has(current) {
    invariant every passed in seen { found.has(passed) }
    invariant every passed in found {
      if next_id(dams, passed) is some(lower) { found.has(lower) or next == lower }
    }

    _ = seen.add(current)
    found.push(current)
    next = next_id(dams, current)
  }

  found
}

pub fn runs_in_circle(dams: Dams, id: Str) -> Bool { below(dams, id).has(id) }

// A dam that has a concern, and those that its water would reach.
pub data Threat { source_id: Text, below: List<Text> }

pub fn threats(dams: Dams, concerned: [Text]) -> List<Threat> {
  concerned.map(id => Threat { source_id: id, below: below(dams, id) })
}

// Returns the ids of the dams that threaten this one.
pub fn sources_above(threats: [Threat], id: Str) -> List<Text> {
  threats.filter(threat => threat.below.has(id)).map(threat => threat.source_id)
}

// The dam that water from this one reaches after passing `between` others.
pub spec fn reached(dams: Dams, id: Text, between: Size) -> Text? {
  if between == 0 { return next_id(dams, id) }
  next_id(dams, try reached(dams, id, between - 1))
}

// However far downstream a dam is, `below` has it.
pub proof fn below_misses_nothing(dams: Dams, id: Text, between: Size) {
  claim if reached(dams, id, between) is some(lower) { below(dams, id).has(lower) }

  if between > 0 { below_misses_nothing(dams, id, between - 1) }
}
