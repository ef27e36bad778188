import tasks
import test_tabs
import server/scenarios
import ./account { joined, signed_in }
import ./main { play }
import ./people
import ./valley { Valley }

with scenarios

test "the list of dams starts empty, and is only for engineers" with test_tabs {
  play(() => {
    expect signed_in("admin").open_tab("/dams").is_visible("No dams are listed yet.")
    expect joined("ann").send(Server.dams.list()) fails e and e.kind is :forbidden
  })
}

test "a dam can't lead to itself, or to one above it" {
  play(() => {
    valley = Valley()
    for name in ["Town", "Mill", "High Lake"] {
      upper_id = valley.dam_id(name)
      expect valley.change_dam("Town", dam => { dam.next_id = upper_id }) fails e
        and e.message == "That would make the river run in a circle."
    }
  })
}

test "two engineers who each close half of a circle can't both succeed" {
  play(() => {
    valley = Valley()
    (engineers, names) = ([copy valley.eve, signed_in("admin")], ["Town", "Orchard"])
    changes = List.filled_by(2, i => {
      saved = valley.details(names[i])
      linked = Details { ..saved, next_id: valley.dam_id(names[1 - i]) }
      Server.dams.change(valley.dam_id(names[i]), Edit.of(saved, linked))
    })

    replies = tasks.map_index(2, i => engineers[i].post_call(changes[i]))
    expect replies.count(reply => reply.status() == 200) == 1
    expect replies.count(reply => reply.contains("run in a circle")) == 1
  })
}

test "a name is used once in a county, however it's typed" {
  play(() => {
    eve = Valley().eve
    expect eve.send(Server.dams.add(Details {
      name: " mill",
      county: "BIRCH ",
      trigger: 1,
    })) fails e and e.message == "That county already has a dam by this name."

    id = eve.send(Server.dams.add(Details { name: " Mill ", county: "Alder", trigger: 1 }))
    expect eve.send(Server.dams.one(id)).name == "Mill"
  })
}

test "removing a dam joins the river around it, and nothing can lead to it again" {
  play(() => {
    valley = Valley()
    mill = valley.dam_id("Mill")
    valley.eve.send(Server.dams.remove(mill, Seen.of(valley.details("Mill"))))
    for name in ["Quarry", "Beaver"] {
      expect valley.details(name).next_id == valley.dam_id("Town")
    }

    expect valley.change_dam("Summit", dam => { dam.next_id = mill }) fails e
      and e.message == "That dam is no longer on the list."
  })
}

test "a dam's owner always has an account" {
  play(() => {
    valley = Valley()
    expect valley.change_dam("Town", dam => { dam.owner_id = "nobody" }) fails e
      and e.message == "That person no longer has an account."

    valley.eve.send(Server.people.invite("di", "di@example.com", :owner))
    di_id = people.id_of(valley.eve, "di")
    valley.change_dam("Town", dam => { dam.owner_id = di_id })
    expect valley.eve.send(Server.people.withdraw(di_id)) fails e
      and e.message == "They're listed as a dam's owner. Give it another owner first."
  })
}
