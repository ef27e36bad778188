// The engineers' list of dams.
import calls { Edit }
import json
import tasks
import test_tabs { css }
import server/scenarios
import ./account { joined, signed_in }
import ./dams { Details }
import ./importing
import ./main { play }
import ./people
import ./testing/large_valley
import ./testing/screens { column }
import ./testing/small_valley
import ./testing/valley { Valley }

with scenarios

test "the list of dams starts empty, and is only for engineers" with test_tabs {
  play(() => {
    expect signed_in("admin").open_tab("/dams").is_visible("No dams are listed yet.")
    expect joined("ann").send(Server.dams.list()) fails e and e.kind is :forbidden
  })
}

test "a dam can't lead to itself, or to one above it" {
  play(() => {
    valley = large_valley.before_storm()
    for name in ["Town", "Mill", "High Lake"] {
      upper_id = valley.dam_id(name)
      expect valley.change_dam("Town", dam => { dam.next_id = upper_id }) fails e
        and e.message == "That would make the river run in a circle."
    }
  })
}

test "two engineers who each close half of a circle can't both succeed" {
  play(() => {
    valley = large_valley.before_storm()
    (engineers, names) = ([copy valley.eve, signed_in("admin")], ["Town", "Orchard"])
    changes = List.filled_by(2, i => {
      saved = valley.details(names[i])
      linked = Details { ..saved, next_id: valley.dam_id(names[1 - i]) }
      Server.dams.change(valley.dam_id(names[i]), Edit.of(saved, linked))
    })

    replies = tasks.map_index(2, i => engineers[i].post_call(changes[i]))
    expect replies.count(reply => reply.status() == 200) == 1
    expect replies.count(reply => reply.contains("run in a circle")) == 1
  })
}

test "a name is used once in a county, however it's typed" {
  play(() => {
    eve = large_valley.before_storm().eve
    expect eve.send(Server.dams.add(Details {
      name: " mill",
      county: "BIRCH ",
      trigger: 1,
    })) fails e and e.message == "That county already has a dam by this name."

    id = eve.send(Server.dams.add(Details { name: " Mill ", county: "Alder", trigger: 1 }))
    expect eve.send(Server.dams.one(id)).name == "Mill"
  })
}

test "removing a dam joins the river around it, and nothing can lead to it again" {
  play(() => {
    valley = large_valley.before_storm()
    mill = valley.dam_id("Mill")
    valley.remove_dam("Mill")
    for name in ["Quarry", "Beaver"] {
      expect valley.details(name).next_id == valley.dam_id("Town")
    }

    expect valley.change_dam("Summit", dam => { dam.next_id = mill }) fails e
      and e.message == "That dam is no longer on the list."
  })
}

test "a dam's owner always has an account" {
  play(() => {
    valley = large_valley.before_storm()
    expect valley.change_dam("Town", dam => { dam.owner_id = "nobody" }) fails e
      and e.message == "That person no longer has an account."

    valley.eve.send(Server.people.invite("di", "di@example.com", :owner))
    valley.give_dam("Town", to: "di")
    expect valley.eve.send(Server.people.withdraw(people.id_of(valley.eve, "di"))) fails e
      and e.message == "They're listed as a dam's owner. Give it another owner first."
  })
}

// ## Line breaks

test "a dam whose name has a line break is refused, even if it's sent straight to the server" {
  play(() => {
    eve = small_valley.before_storm().eve
    expect eve.send(Server.dams.add(Details { name: "A\nB", county: "X", trigger: 2 })) fails e
      and e.kind is :invalid
      and e.field == "name"
    expect eve.send(Server.dams.list()).size == 3
  })
}

test "no line break gets into a dam's name or county, or into who someone else was" {
  play(() => {
    valley = small_valley.after_storm()
    (id, saved, listed) =
      (valley.dam_id("Up"), valley.details("Up"), valley.eve.send(Server.dams.list()))
    for end in ["\n", "\r\n", "\r", "\u{b}", "\u{c}", "\u{85}", "\u{2028}", "\u{2029}"] {
      for text in ["A{end}B", "{end}A", "A{end}"] {
        for details in [Details { ..saved, name: text }, Details { ..saved, county: text }] {
          expect valley.eve.send(Server.dams.add(details)) fails e and e.kind is :invalid
          expect valley.eve.send(Server.dams.change(id, Edit.of(saved, details))) fails e
            and e.kind is :invalid
          rows = "name,county,inches,downstream\n\"{details.name}\",\"{details.county}\",2,"
          expect valley.eve.send(Server.importing.add_dams(rows)) fails e
            and e.message.starts_with("Line 2: ")
        }

        expect status_of_tip(valley, text) == 400
      }
    }

    expect valley.eve.send(Server.dams.list()) == listed and valley.reports_at("Up").is_empty()
    expect status_of_tip(valley, "A B") == 200
  })
}

fn status_of_tip(valley: Valley, informant: Str) -> Int {
  body = `{"storm_id":"`
    + valley.storm_id
    + `","dam_id":"`
    + valley.dam_id("Up")
    + `","finding":"concern","note":"A slide.","seen_at":"2027-03-01T09:00:00Z",`
    + `"source":{"someone_else":`
    + json.encode(Text(informant))
    + "}}"
  valley.eve.post("/_calls/recording/record", body).status()
}

// ## Through the page

test "the list shows each dam's county, owner and trigger, and what's below it" with test_tabs {
  play(() => {
    tab = large_valley.before_storm().eve.open_tab("/dams")
    columns = List.filled_by(6, i => column(tab, i + 1).join(","))
    expect columns == [
      "Beaver,High Lake,Lone Pond,Mill,Orchard,Quarry,Summit,Town",
      "Birch,Alder,Cedar,Birch,Birch,Alder,Alder,Cedar",
      "ann,ann,No owner,cy,ann,bo,bo,cy",
      "2.50,3.00,3.00,2.00,1.00,4.00,2.00,5.00",
      "Mill,Quarry,,Town,,Mill,Orchard,",
      "2,3,0,1,0,2,1,0",
    ]
  })
}

test "an engineer adds a dam, after a mistake is explained" with test_tabs {
  play(() => {
    valley = large_valley.before_storm()
    tab = valley.eve.open_tab("/dams")
    tab.click("Add a dam")
    tab.type("Name", "Aspen")
    tab.type("County", "ald")
    tab.click("Alder")
    tab.type("Next dam downstream", "high")
    tab.click("High Lake (Alder)")
    tab.type("Owner", "bo@")
    tab.click("bo (bo@example.com)")
    tab.type("Rainfall that calls for a check (inches)", "0")
    tab.click("Add dam")
    expect tab.is_visible("Enter from 0.01 to 99 inches.")
    tab.type("Rainfall that calls for a check (inches)", "1.75")
    tab.click("Add dam")
    expect List.filled_by(6, i => column(tab, i + 1)[0])
      == ["Aspen", "Alder", "bo", "1.75", "High Lake", "4"]
  })
}

test "an engineer unlinks a dam, and then removes it" with test_tabs {
  play(() => {
    valley = large_valley.before_storm()
    tab = valley.eve.open_tab("/dams")
    tab.click("Summit")
    expect tab.value("Next dam downstream") == "Orchard (Birch)"
    tab.type("Next dam downstream", "")
    tab.click("Save")
    expect valley.details("Summit").next_id is none
    tab.click("Summit")
    tab.click("Remove dam")
    tab.click("Remove")
    expect tab.address() == "/dams" and not column(tab, 1).has("Summit")
  })
}

test "a form that's out of date doesn't undo another engineer's change" with test_tabs {
  play(() => {
    valley = large_valley.before_storm()
    tab = signed_in("admin").open_tab("/dams/{valley.dam_id("Mill")}")
    tab.type("Phone to call", "555-0111")
    valley.change_dam("Mill", dam => { dam.phone = "555-0122" })
    tab.click("Save")
    expect tab.has_text(css("form"), "This changed to “555-0122” while you were editing")
    expect valley.details("Mill").phone == "555-0122"
  })
}
