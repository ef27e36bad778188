// An owner who can't report on a dam is told to phone. The dams are Up, Low and Pond.
import test_tabs { BrowserTab, css }
import server/scenarios { becomes_true }
import ./main { play }
import ./testing/small_valley
import ./testing/valley { Valley }

with scenarios, test_tabs

fn says_to_phone(tab: BrowserTab) -> Bool {
  tab.is_visible(
    "If you're worried about a dam that you can't report on here, phone the engineer. If it may be failing, call 911 first."
  )
}

test "an owner is told to phone whenever a dam has no form, even if it goes as they write" {
  play(() => {
    valley = small_valley.after_storm(in_y: 1)
    (ann_tab, bo_tab) = (valley.ann.open_tab("/"), valley.bo.open_tab("/"))
    expect says_to_phone(bo_tab) and not says_to_phone(ann_tab)

    valley.report("Up", :concern)
    expect becomes_true(15s, () => bo_tab.is_visible("Report on Low"))
    expect not says_to_phone(bo_tab)
    for label in ["Report on Low", "Concern"] { bo_tab.click(label) }
    bo_tab.type("What did you see?", "Seepage at the toe.")
    valley.resolve_all()
    expect becomes_true(15s, () => not bo_tab.is_visible("Send report"))
    expect bo_tab.has_text(css("body"), "Seepage at the toe.") and says_to_phone(bo_tab)

    valley.give_dam("Low", to: "ann")
    expect becomes_true(15s, () => says_to_phone(ann_tab))
    expect ann_tab.texts(css(".check h3")) == ["Up"] and ann_tab.is_visible("Check needed")
  })
}

data DrawnStorm { rains_in_x: Bool, rains_in_y: Bool, then: Sequel }
type Sequel = nothing_more | closed | concern_at_up | resolved_at_up | recorded_at_low
type DrawnStorms = List<DrawnStorm> where it.size <= 2

test "the screen says to phone just when a concern at one of their dams would be refused" (
  storms: DrawnStorms,
  owns_up: Bool,
  owns_low: Bool,
  owns_pond: Bool,
) {
  set_time_limit(3m)
  play(() => {
    valley = small_valley.before_storm()
    var owned = List<Text>()
    for (name, is_theirs) in [("Up", owns_up), ("Low", owns_low), ("Pond", owns_pond)] {
      if not is_theirs { continue }
      valley.give_dam(name, to: "cy")
      owned.push(name)
    }

    rolls = storms.map(storm => roll_call_after(valley, storm))
    is_told = says_to_phone(valley.cy.open_tab("/"))

    // A concern opens the way for the dams below it, so those are tried first.
    expect is_told == owned.reversed().any(
      name => rolls.all(
        roll => valley.cy.post_call(roll.report_call(name, :concern)).status() != 200
      )
    )
  })
}

fn roll_call_after(valley: Valley, storm: DrawnStorm) -> Valley {
  roll = valley.after(
    small_valley.storm(
      in_x: if storm.rains_in_x { 3 } else { 1 },
      in_y: if storm.rains_in_y { 3 } else { 1 },
    )
  )
  match storm.then {
    :nothing_more => {}
    :closed => roll.close()
    :concern_at_up | :resolved_at_up => roll.record("Up", :concern, "08:00")
    :recorded_at_low => roll.record("Low", :all_clear, "08:00")
  }

  if storm.then == :resolved_at_up { roll.resolve_all() }
  roll
}
