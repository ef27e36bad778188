// Closing a roll call, which keeps it as it stood, and opening it again.
import test_tabs { css }
import server/scenarios { becomes_true }
import ./boards
import ./checks
import ./dams
import ./follow_up
import ./main { play }
import ./model/report { Answer, Finding }
import ./people
import ./testing/large_valley
import ./testing/screens { call_list, open_board }
import ./testing/small_valley
import ./testing/valley { Valley }

with scenarios, test_tabs

test "a closed roll call stays as it stood, until it's reopened" {
  play(() => {
    valley = large_valley.after_storm()
    valley.report("Beaver", :all_clear)
    valley.report("Orchard", :unreachable)
    tab = open_board(valley)
    tab.click("Close roll call")
    expect tab.has_text(css("dialog"), "Nobody has seen 5 dams since the storm.")
    tab.click("Close it")

    valley.remove_dam("Mill")
    valley.change_dam("Town", dam => { dam.trigger = 1 })
    tab.reload()
    expect call_list(tab) == "High Lake, Summit, Mill, Lone Pond"
    tab.click("Reopen")
    tab.click("Reopen it")
    expect call_list(tab) == "High Lake, Summit, Town, Lone Pond"
  })
}

test "a closed roll call asks nobody, and takes no reports or corrections" {
  play(() => {
    valley = large_valley.after_storm()
    valley.close()
    expect valley.ann.send(Server.checks.mine()).storms.is_empty()
    expect valley.report("Beaver", :concern) fails e
      and e.message == "This roll call has been closed. If you're worried, phone the engineer."
    expect valley.correct_storm(storm => { storm.name = "Other" }) fails e
      and e.message == "This roll call has been closed."
    expect valley.close() fails e and e.message == "This roll call has been closed."
  })
}

test "a roll call isn't closed over an answer that the engineer hasn't seen, or an open concern" {
  play(() => {
    valley = large_valley.after_storm()
    stale = valley.close_call()
    valley.report("Beaver", :unreachable)
    expect valley.eve.send(stale) fails e and e.code == "changed_elsewhere"
    valley.report("Beaver", :concern)
    expect not open_board(valley).is_visible("Close roll call")
    expect valley.close() fails e and e.message.starts_with("Resolve this storm's concerns")
  })
}

fn one_clear_and_one_unreachable() -> Valley {
  valley = small_valley.without_pond().after(small_valley.storm())
  valley.report("Up", :all_clear)
  valley.report("Low", :unreachable)
  valley
}

fn swap_answers(valley: Valley) {
  valley.report("Up", :unreachable)
  valley.report("Low", :all_clear)
}

test "two answers that cancel out stop a closing, but a repeated one or a call doesn't" {
  play(() => {
    valley = one_clear_and_one_unreachable()
    stale = valley.close_call()
    swap_answers(valley)
    expect valley.eve.send(stale) fails e and e.code == "changed_elsewhere"

    fresh = valley.close_call()
    valley.report("Low", :all_clear, time: "09:00")
    valley.log_call("Up")
    valley.eve.send(fresh)
    expect open_board(valley).is_visible("Reopen")
  })
}

test "the page says that the answers changed while she was asked, and lets her try again" {
  play(() => {
    valley = one_clear_and_one_unreachable()
    tab = open_board(valley)
    tab.click("Close roll call")
    has_heard = each(false, true)
    if not has_heard { tab.set_network(:offline) }
    swap_answers(valley)
    if has_heard {
      expect becomes_true(15s, () => tab.texts(css(".out-of-reach h3")) == ["Up"])
    }

    tab.set_network(:ok)
    tab.click("Close it")
    expect not tab.is_visible("Reopen")
    expect tab.has_text(css("#notices"), "It wasn't closed, because the answers or flags have")
    expect becomes_true(15s, () => tab.texts(css(".out-of-reach h3")) == ["Up"])
    tab.click("Close roll call")
    tab.click("Close it")
    expect tab.is_visible("Reopen")
  })
}

test "a later storm's concern doesn't discredit an all clear in a closed roll call" {
  play(() => {
    first = large_valley.after_storm()
    first.report("Summit", :all_clear, time: "06:10")
    first.close()
    second = first.after(large_valley.second_storm())
    second.report("Summit", :concern)
    expect first.reports_at("Summit").map(report => report.too_early) == [none]
  })
}

test "a closed roll call lists the counties that had dams then, and not today's" {
  play(() => {
    valley = large_valley.after_storm()
    valley.change_dam("Lone Pond", dam => { dam.county = "Dale" })
    valley.close()
    valley.change_dam("Lone Pond", dam => { dam.county = "Elm" })
    counties = valley.board().counties
    expect counties.map(row => row.county) == ["Alder", "Birch", "Cedar", "Dale"]
  })
}

// Gives Lone Pond to someone who never accepts, and returns their id.
fn invite_di(valley: Valley) -> Text {
  valley.eve.send(Server.people.invite("di", "di@example.com", :owner))
  valley.give_dam("Lone Pond", to: "di")
  people.id_of(valley.eve, "di")
}

test "a closed roll call still names an owner whose invitation has been withdrawn" {
  play(() => {
    valley = large_valley.after_storm()
    di_id = invite_di(valley)
    valley.close()
    valley.change_dam("Lone Pond", dam => { dam.owner_id = none })
    valley.eve.send(Server.people.withdraw(di_id))
    board = valley.board()
    expect board.dams.first_where(dam => dam.name == "Lone Pond")?.owner == "di"
  })
}

// ## Whatever happens while she decides

type Meanwhile =
  | clear_to_unreachable
  | unreachable_to_clear
  | dam_joins
  | dam_leaves
  | flags_move
  | second_concern_above
  | call_logged
  | dry_dam_rerouted

test "a roll call closes just when each dam's answer and flag are as she saw them" {
  set_time_limit(5m)
  play(() => {
    first = large_valley.after_storm()
    second = first.after(large_valley.second_storm())
    first.report("High Lake", :all_clear)
    first.report("Orchard", :unreachable)
    second.report("Beaver", :concern)

    (seen, stale) = (answers_and_flags(first), first.close_call())
    one = each(0..Meanwhile.all.size)
    for i in [one, each(one..Meanwhile.all.size)] { let_happen(first, second, Meanwhile.all[i]) }
    if answers_and_flags(first) == seen {
      first.eve.send(stale)
    } else {
      expect first.eve.send(stale) fails e and e.code == "changed_elsewhere"
      seen_again = answers_and_flags(first)
      first.close()
      expect answers_and_flags(first) == seen_again
    }
  })
}

fn answers_and_flags(valley: Valley) -> List<(Text, Answer?, List<Text>)> {
  valley.board().dams
    .filter(dam => dam.answer is not none or not dam.concerns_above.is_empty())
    .sorted_by(dam => dam.name[..])
    .map(dam => (dam.name, dam.answer, dam.concerns_above.sorted()))
}

fn let_happen(first: Valley, second: Valley, change: Meanwhile) {
  match change {
    :clear_to_unreachable => first.report("High Lake", :unreachable)
    :unreachable_to_clear => first.report("Orchard", :all_clear)
    :dam_joins => first.change_dam("Quarry", dam => { dam.trigger = 3 })
    :dam_leaves => first.change_dam("Lone Pond", dam => { dam.trigger = 9 })
    :flags_move => {
      summit_id = first.dam_id("Summit")
      first.change_dam("Beaver", dam => { dam.next_id = summit_id })
    }
    :second_concern_above => second.report("Mill", :concern)
    :call_logged => first.log_call("Mill")
    :dry_dam_rerouted => {
      town_id = first.dam_id("Town")
      first.change_dam("Quarry", dam => { dam.next_id = town_id })
    }
  }
}

// ## Whatever happens later

table Site  | dam: Str {
  summit    | "Summit"
  beaver    | "Beaver"
  lone_pond | "Lone Pond"
}

type Change =
  | report(Site, Finding)
  | resolve_concerns
  | rewrite(Site)
  | remove(Site)
  | move_town
  | withdraw_di

type Changes = List<Change> where it.size <= 8

test "nothing that happens later changes what a closed roll call shows" (changes: Changes) {
  set_time_limit(5m)
  play(() => {
    first = large_valley.after_storm()
    di_id = invite_di(first)
    first.change_dam("Town", dam => { dam.county = "Dale" })
    first.report("Summit", :all_clear, time: "06:10")
    first.report("Beaver", :concern, time: "06:10")
    first.resolve_all()
    first.report("Beaver", :all_clear, time: "06:20")
    first.close()

    (as_closed, second) = (all_shown(first), first.after(large_valley.second_storm()))
    for change in changes {
      make_change(second, di_id, change) catch e { expect e.kind is :invalid | :not_found }
      expect all_shown(first) == as_closed
    }
  })
}

fn all_shown(valley: Valley) -> (boards.Board, List<follow_up.ReportsAndCalls>) {
  board = valley.board()
  drawers = board.dams.map(
    dam => valley.eve.send(Server.follow_up.reports_and_calls(valley.storm_id, dam.id))
  )
  (board, drawers)
}

fn make_change(valley: Valley, di_id: Str, change: Change) {
  listed = valley.eve.send(Server.dams.list())
  if change is :report(site, _) | :rewrite(site) | :remove(site)
      and not listed.any(dam => dam.name == site.dam) {
    return
  }

  match change {
    :report(site, finding) => {
      owner = if site == :summit { valley.bo } else { valley.ann }
      _ = owner.send(valley.report_call(site.dam, finding))
    }
    :resolve_concerns => valley.resolve_all()
    :rewrite(site) => valley.change_dam(site.dam, dam => {
      dam = dams.Details { name: dam.name, county: "Elm", trigger: 9 }
    })
    :remove(site) => valley.remove_dam(site.dam)
    :move_town => valley.change_dam("Town", dam => { dam.county = "Fir" })
    :withdraw_di => valley.eve.send(Server.people.withdraw(di_id))
  }
}
