// Lays rivers out like a transit map that runs down the page. Each dam has a row of its own, above
// the dam that it flows to. The largest branch stays in its lane, and the others join from the
// next.

pub data Link { id: Text, next_id: Text?, dams_below: Int }
pub data Stop { key id: Text, lane: Int }

// Returns each river's stops from top to bottom. A dam with none above or below it isn't drawn.
pub fn rivers(links: [Link]) -> List<List<Stop>> {
  branches = branches_above(links)
  outlets = links.filter(link => link.next_id is none and branches.has(link.id))
  outlets.map(outlet => stops_down_to(outlet.id, branches))
}

// Returns the dams that flow straight to each dam, with the largest branch first.
fn branches_above(links: [Link]) -> Map<Text, List<Text>> {
  var branches = Map<Text, List<Text>>(), dams_above = Map<Text, Int>()
  for link in links.sorted_by(it => -it.dams_below) {
    next_id = link.next_id else continue
    branches.get_or_insert(next_id, []).push(link.id)
    branch_size = (dams_above.get(link.id) else 0) + 1
    dams_above.get_or_insert(next_id, 0) += branch_size
  }

  for _, edit ids in branches { ids.sort_by(id => -(dams_above.get(id) else 0)) }
  branches
}

fn stops_down_to(outlet_id: Str, branches: Map<Text, List<Text>>) -> List<Stop> {
  var upward = List<Stop>(), waiting: List<Stop> = [Stop { id: outlet_id, lane: 0 }]
  while waiting.pop() is some(stop) {
    upward.push(stop)
    above = branches.get(stop.id) else continue
    for i, id in above {
      waiting.push(Stop { id, lane: if i == 0 { stop.lane } else { stop.lane + 1 } })
    }
  }

  upward.reversed()
}

test "the largest branch keeps its lane, and a dam by itself is left out" {
  links = [
    Link { id: "sea", next_id: none, dams_below: 0 },
    Link { id: "alone", next_id: none, dams_below: 0 },
    Link { id: "brook", next_id: "sea", dams_below: 1 },
    Link { id: "main", next_id: "sea", dams_below: 1 },
    Link { id: "creek", next_id: "sea", dams_below: 1 },
    Link { id: "source", next_id: "main", dams_below: 2 },
  ]

  drawn = rivers(links).map(stops => stops.map(stop => "{stop.id} {stop.lane}").join(", "))
  expect drawn == ["source 0, main 0, brook 1, creek 1, sea 0"]
}
