// A drawing of the storm's rivers, in which the water below a concern runs red.
import ../../../src/boards { BoardDam }
import ../../../src/model/report { Answer }
import ../badges
import ./dam_facts { FlagMark, is_flagged }
import ./river_layout { Link, Stop }

// These are in sixteenths of a rem, and river_map.css gives its rows the same height.
const row_height = 36
const lane_width = 24

const rivers_at_first = 6

pub view RiverMap(dams: Map<Text, BoardDam>, on.pick: Text) {
  live rivers = by_urgency(dams)
  var limit = rivers_at_first

  <hgroup>
    <h2>"Rivers"</h2>
    <p>"Water runs down the page, and is red below a concern."</p>
  </hgroup>
  if @rivers.is_empty() {
    <p class="empty">"None of this storm's dams has another below it."</p>
  }
  for stops in @rivers[..min(@limit, @rivers.size)] key stops[0].id {
    <River stops={stops} dams={dams} on.pick={on.pick(value)}/>
  }
  if @rivers.size > @limit {
    <button on.click={@limit = @rivers.size}>"Show all {@rivers.size} rivers"</button>
  }
}

// Rivers that have a concern come first, and then the largest.
fn by_urgency(dams: Map<Text, BoardDam>) -> List<List<Stop>> {
  links = dams.map((id, dam) => Link { id, next_id: dam.next_id, dams_below: dam.dams_below })
  river_layout.rivers(links)
    .sorted_by(stops => (stops.all(stop => dams.get(stop.id)?.has_concern != true), -stops.size))
}

view River(stops: [Stop], dams: Map<Text, BoardDam>, on.pick: Text) {
  live width = ((stops.map(stop => stop.lane).max() else 0) + 1) * lane_width

  <div class="river">
    <svg
      viewBox="0 0 {@width} {stops.size * row_height}"
      style.width="{F64(@width) / 16.0}rem"
      aria-hidden="true"
    >
      for reach in reaches(stops, dams) {
        (from, to) = (reach.from, reach.to)
        bend = from.y + row_height / 2
        <path
          class.threatened={reach.is_threatened}
          d="M {from.x} {from.y} C {from.x} {bend} {to.x} {bend} {to.x} {from.y + row_height} V {to.y}"
        />
      }
      for row, stop in stops {
        dam = dams.get(stop.id) else continue
        center = center_of(row, stop)
        <circle class={dot_class(dam.answer, is_flagged(dam))} cx={center.x} cy={center.y} r="7"/>
      }
    </svg>
    <ol>
      for stop in stops {
        dam = dams.get(stop.id) else continue
        <li>
          <button class="plain dam-link" on.click={on.pick(dam.id)}>{dam.name}</button>
          <div class="standing">
            <small class="muted">
              {dam.answer.map(answer => Text(badges.label(answer))) else "Not asked"}
            </small>
            <FlagMark dam={dam}/>
          </div>
        </li>
      }
    </ol>
  </div>
}

table dot_class(answer: Answer?, is_below_concern: Bool) -> Literal {
  none               | _     => "not-asked"
  some(:silent)      | _     => "silent"
  some(:concern)     | _     => "concern"
  some(:unreachable) | _     => "unreachable"
  some(:all_clear)   | true  => "clear-but-flagged"
  some(:all_clear)   | false => "all_clear"
}

data Point { x: Int, y: Int }

// The stretch of river from one dam to the next.
data Reach { key id: Text, from: Point, to: Point, is_threatened: Bool }

fn center_of(row: Int, stop: Stop) -> Point {
  Point { x: stop.lane * lane_width + lane_width / 2, y: row * row_height + row_height / 2 }
}

// The threatened ones come last, so that they're on top where two branches share a channel.
fn reaches(stops: [Stop], dams: Map<Text, BoardDam>) -> List<Reach> {
  var centers = Map<Text, Point>()
  for row, stop in stops { centers[stop.id] = center_of(row, stop) }
  found = stops.filter_map(stop => {
    dam = try dams.get(stop.id)
    Reach {
      id: dam.id,
      from: try centers.get(dam.id),
      to: try centers.get(try dam.next_id),
      is_threatened: dam.has_concern or is_flagged(dam),
    }
  })

  found.sorted_by(reach => reach.is_threatened)
}
