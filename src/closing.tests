import test_tabs { css }
import server/scenarios
import ./boards { call_list, open_board }
import ./checks
import ./dams
import ./main { play }
import ./valley { Valley }

with scenarios, test_tabs

fn tally(valley: Valley) -> Tally { valley.eve.send(Server.boards.board(valley.storm_id)).tally }

pub fn close_now(valley: Valley) {
  valley.eve.send(Server.closing.close(valley.storm_id, Seen.of(tally(valley))))
}

test "a closed roll call stays as it stood, until it's reopened" {
  play(() => {
    valley = Valley.after_storm()
    valley.ann.send(valley.report("Beaver", :all_clear))
    valley.ann.send(valley.report("Orchard", :unreachable))
    tab = open_board(valley)
    tab.click("Close roll call")
    expect tab.has_text(css("dialog"), "Nobody has seen 5 dams since the storm.")
    tab.click("Close it")

    valley.eve.send(Server.dams.remove(valley.dam_id("Mill"), Seen.of(valley.details("Mill"))))
    valley.change_dam("Town", dam => { dam.trigger = 1 })
    tab.reload()
    expect call_list(tab) == "High Lake, Summit, Mill, Lone Pond"
    tab.click("Reopen")
    tab.click("Reopen it")
    expect call_list(tab) == "High Lake, Summit, Town, Lone Pond"
  })
}

test "a closed roll call asks nobody, and takes no reports or corrections" {
  play(() => {
    valley = Valley.after_storm()
    close_now(valley)
    expect valley.ann.send(Server.checks.mine()).storms.is_empty()
    expect valley.ann.send(valley.report("Beaver", :concern)) fails e
      and e.message == "This roll call has been closed. If you're worried, phone the engineer."
    expect valley.correct_storm(storm => { storm.name = "Other" }) fails e
      and e.message == "This roll call has been closed."
    expect close_now(valley) fails e and e.message == "This roll call has been closed."
  })
}

test "a roll call isn't closed over an answer that the engineer hasn't seen, or an open concern" {
  play(() => {
    valley = Valley.after_storm()
    stale = Server.closing.close(valley.storm_id, Seen.of(tally(valley)))
    valley.ann.send(valley.report("Beaver", :unreachable))
    expect valley.eve.send(stale) fails e and e.code == "changed_elsewhere"
    valley.ann.send(valley.report("Beaver", :concern))
    expect not open_board(valley).is_visible("Close roll call")
    expect close_now(valley) fails e and e.message.starts_with("Resolve this storm's concerns")
  })
}
