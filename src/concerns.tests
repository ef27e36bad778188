import calls
import test_tabs { css }
import server/scenarios
import ./main { play }
import ./testing/large_valley
import ./testing/screens { call_list, counts, open_board }
import ./testing/valley { at, check_at }

with scenarios, test_tabs

test "a concern flags every dam downstream, even one that's cleared, until it's resolved" {
  play(() => {
    valley = large_valley.after_storm()
    valley.report("Mill", :all_clear)
    valley.report("High Lake", :concern, note: "Muddy seepage.")
    tab = open_board(valley)
    expect tab.is_visible("Concern at High Lake") and tab.is_visible("Muddy seepage.")
    expect tab.texts(css(".chain button")) == ["Quarry", "Mill", "Town"]
    expect tab.texts(css(".chain .badge")) == ["Not asked", "All clear", "Not asked"]
    expect counts(tab) == "4 1 0 1 3"

    tab.click("Resolve the concern at High Lake")
    tab.type("What was found or done", "It's a spring.")
    tab.click("Resolve it")
    expect counts(tab) == "5 0 0 1 0" and call_list(tab).starts_with("High Lake")
    expect valley.ann.open_tab("/").is_visible("It's a spring.")
    expect valley.report("High Lake", :all_clear, time: "07:00") fails e
      and e.message.starts_with("That's before the concern was seen")
    valley.report("High Lake", :all_clear, time: "08:30")
    expect check_at(valley.ann, "High Lake").answer == :all_clear
  })
}

test "an owner can't end their own concern, and its dam can't be removed" {
  play(() => {
    valley = large_valley.after_storm()
    valley.report("Summit", :concern)
    valley.report("Summit", :all_clear, time: "08:30")
    expect valley.bo.send(Server.concerns.resolve(valley.open_concern_ids()[0], "Fine.")) fails e
      and e.kind is :forbidden
    expect valley.remove_dam("Summit") fails e
      and e.message == "This dam has an open concern. Resolve that first."
    expect counts(open_board(valley)) == "5 1 0 0 1"
  })
}

test "the flags follow a correction to the river" {
  play(() => {
    valley = large_valley.after_storm()
    valley.report("Summit", :concern)
    beaver = valley.dam_id("Beaver")
    valley.change_dam("Summit", dam => { dam.next_id = beaver })
    expect call_list(open_board(valley)) == "Beaver, Mill, High Lake, Orchard, Lone Pond"
  })
}

test "a dam's next owner can't read why a concern was resolved" {
  play(() => {
    valley = large_valley.after_storm()
    valley.report("Summit", :concern)
    valley.resolve_all(reason: "Bo's crack is harmless.")
    valley.give_dam("Summit", to: "cy")
    expect check_at(valley.cy, "Summit").reports[0].resolution is some(resolution)
      and resolution.reason is none
  })
}

test "a river with a concern is drawn first, and the concern that flags the most is listed first" {
  play(() => {
    valley = large_valley.after_storm()
    valley.report("Orchard", :concern)
    expect open_board(valley).texts(css(".river button"))[0] == "Summit"
    valley.report("Beaver", :concern)
    expect open_board(valley).texts(css(".concern-card h2"))
      == ["Concern at Beaver", "Concern at Orchard"]
  })
}
