// The engineers' first screen.
import test_tabs { css }
import server/scenarios
import ./account { signed_in }
import ./main { play }
import ./storms
import ./testing/large_valley
import ./testing/screens { counts }
import ./testing/valley { at }

with scenarios, test_tabs

test "a new server tells the engineer where to begin" {
  play(() => {
    expect signed_in("admin").open_tab("/").is_visible("Begin with the dams")
    expect large_valley.before_storm().eve.open_tab("/").is_visible("No roll call is open")
  })
}

test "the first screen sums up each open roll call, and lists the closed ones" {
  play(() => {
    var valley = large_valley.after_storm()
    for name in ["Beaver", "Orchard"] { valley.report(name, :all_clear) }
    valley.report("Mill", :unreachable)
    valley.close()
    valley = valley.after(large_valley.storm(name: "Second storm", ended_at: at("07:00")))
    valley.report("Summit", :concern)

    tab = valley.eve.open_tab("/")
    expect tab.texts(css(".open-storm h2")) == ["Second storm"] and counts(tab) == "5 1 0 0 1"
    expect tab.is_visible("Ended Mar 1, 2027, 7:00 AM · First to call: Orchard")
    expect tab.texts(css("tbody tr > *")) == ["March storm", "Mar 1, 2027, 6:00 AM", "2", "1", "3"]
  })
}

test "an engineer who is listed as a dam's owner is asked about it" {
  play(() => {
    valley = large_valley.after_storm()
    valley.give_dam("Lone Pond", to: "eve")
    tab = valley.eve.open_tab("/")
    tab.click("Your dams")
    expect tab.texts(css(".check h3")) == ["Lone Pond"]
  })
}

test "the storm that ended last comes first, whenever it was entered" {
  play(() => {
    eve = large_valley.after_storm().eve
    for end in ["08:00", "01:00"] {
      _ = eve.send(Server.storms.add(storms.Details {
        ..large_valley.storm(),
        name: end,
        ended_at: at(end),
      }))
    }

    expect eve.open_tab("/").texts(css(".open-storm h2")) == ["08:00", "March storm", "01:00"]
  })
}
