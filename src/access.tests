import calls { Seen }
import server/access_test { Customer }
import server/request_search
import server/scenarios { Reply, TestClient, anonymous }
import server/two_worlds
import ./account { joined, signed_in }
import ./boards
import ./checks
import ./closing
import ./dams { Details }
import ./follow_up
import ./importing
import ./main { play }
import ./people { invited }
import ./recording
import ./storms
import ./testing/large_valley
import ./testing/small_valley
import ./testing/valley { Valley, at }

// This fails if a user can see or change what's another's, or use what's only for staff. It finds
// each export by itself.
test "each route keeps users apart" with scenarios {
  set_time_limit(5m)
  access_test.run(play, set_up_users, [
    :shared("/_calls/account/join"),
    :shared("/_calls/reset/*"),
    :shared_input("POST /_calls/checks/send_report", "storm_id"),  // A storm is everyone's.
  ])
}

test "no request breaks a rule" (seed: request_search.Seed) with scenarios {
  set_time_limit(5m)
  request_search.run(play, seed, set_up_users)
}

// The first test lets a `:shared` route send anything. This one plays a scene twice, changing only
// a secret, and fails if any route then sends an outsider something different.
test "only engineers can tell what a member's email address is" with scenarios {
  set_time_limit(5m)
  two_worlds.run(play, worlds => {
    (admin, (bo, _)) = (signed_in("admin"), invited("bo"))
    _ = worlds.secretly_either(
      owner: admin,
      outsiders: [bo, anonymous()],
      () => admin.post_call(Server.people.invite("Ann", "ann@example.com", :owner)),
      () => admin.post_call(Server.people.invite("Ann", "amy@example.com", :owner)),
    )
  })
}

test "no other owner can tell what a note or a reason says, even once it's their dam"
    with scenarios {
  set_time_limit(5m)
  two_worlds.run(play, worlds => {
    valley = large_valley.after_storm()
    _ = worlds.secretly_either(
      owner: valley.ann,
      outsiders: [copy valley.bo, copy valley.cy, anonymous()],
      () => write_notes(valley, "A crack."),
      () => write_notes(valley, "Muddy seepage."),
    )

    valley.give_dam("Beaver", to: "bo")
    rows = "name,county,inches,downstream\nSpy,Birch,1,Beaver"
    for outsider in [copy valley.bo, copy valley.cy, anonymous()] {
      expect outsider.send(Server.importing.add_dams(rows)) fails _
    }
  })
}

fn write_notes(valley: Valley, note: Str) -> Reply {
  valley.report("Beaver", :concern)
  valley.resolve_all(reason: note)
  valley.report("High Lake", :concern, note: note)
  valley.ann.post_call(valley.report_call("Beaver", :concern, note: note))
}

test "no owner can tell a recorded answer's note or reason, or who someone else was"
    with scenarios {
  set_time_limit(5m)
  two_worlds.run(play, worlds => {
    valley = small_valley.after_storm()
    _ = worlds.secretly_either(
      owner: valley.eve,
      outsiders: [copy valley.ann, copy valley.bo, anonymous()],
      () => record_secret(valley, "The sheriff"),
      () => record_secret(valley, "A neighbor"),
    )

    valley.give_dam("Up", to: "bo")
    (rows, close) = ("name,county,inches,downstream\nSpy,X,1,Up", valley.close_call())
    for outsider in [copy valley.ann, copy valley.bo, anonymous()] {
      expect outsider.send(Server.importing.add_dams(rows)) fails _
      expect outsider.send(close) fails _
    }
  })
}

fn record_secret(valley: Valley, secret: Str) -> Reply {
  concern = valley.record_call("Up", :concern, "08:00", source: :someone_else(secret), note: secret)
  valley.eve.send(concern)
  valley.resolve_all(reason: secret)
  valley.record("Low", :all_clear, "08:00", note: secret)
  valley.eve.send(Server.recording.withdraw(valley.reports_at("Low")[0].id, secret))
  valley.eve.post_call(concern)
}

// List what a lower role may use after `except`, so that a route that's added later is refused too.
const only_for_admins = """
  /_calls/people/* except /_calls/people/list /_calls/people/invite /_calls/people/withdraw
  /_calls/people/set_disabled /_calls/people/disabled_ids
  """

// This is called for each of two users, on one server. If the test can't make an export work, it
// prints a line to add here, and a release waits for that.
fn set_up_users(name: Str) -> Customer {
  (user, signed_out, admin) = (joined(name), joined("old-{name}"), signed_in("admin"))
  expect signed_out.post("/_calls/sign_out", "").status() == 204

  // Engineers are mailed about every owner's concerns, so they aren't named after one of them.
  number = access_test.names.find(name) else panic("that's one of the names")
  ((clerk, _), (leaver, leaver_id)) =
    (invited("clerk-{number}", :engineer), invited("left-{number}", :engineer))
  mistake_id = report_on_own_dam(admin, user, name)
  tidy_up(admin, name)

  // This only works once, so it comes last, for everyone else to try first.
  admin.send(Server.recording.withdraw(mistake_id, "The wrong dam."))
  Customer {
    people: [user],
    staff: [copy admin, copy clerk],  // They may see every user's data.
    staff_only: [
      "/_calls/people/*", "/_calls/boards/*", "/_calls/closing/*", "/_calls/concerns/*",
      "/_calls/dams/*", "/_calls/follow_up/*", "/_calls/importing/*", "/_calls/overview/*",
      "/_calls/recording/*", "/_calls/storms/*",
    ],
    refused: [(signed_out, "/_calls/account/me"), (clerk, only_for_admins)],
    leavers: [(leaver, admin.new_call(Server.people.set_disabled(leaver_id, true)))],
  }
}

// Each owner gets a county of their own, or the second one's storm would rightly affect the first.
// The concern is at the foot of the river, since the two set-ups have to send closings of the same
// size, and the second's would have the first's flags as well as its own. Returns the id of a
// recorded answer to withdraw.
fn report_on_own_dam(admin: TestClient, owner: TestClient, name: Str) -> Text {
  owner_id = people.id_of(admin, name)
  lower = Details { name: "Lower {name}", county: name, trigger: 1, owner_id }
  next_id = admin.send(Server.dams.add(lower))
  upper = Details { name: "Upper {name}", county: name, trigger: 1, next_id, owner_id }
  dam_id = admin.send(Server.dams.add(upper))
  storm = storms.Details {
    ..large_valley.storm(),
    rainfall: [storms.CountyRain { county: name, inches: 2 }],
  }

  storm_id = admin.send(Server.storms.add(storm))
  _ = owner.send(Server.checks.send_report(storm_id, dam_id, :all_clear, :earlier(storm.ended_at)))
  _ = owner.send(
    Server.checks.send_report(storm_id, next_id, :concern, :just_now, note: "{name}'s note")
  )
  admin.send(Server.recording.record(storm_id, dam_id, :unreachable, storm.ended_at, :owner))
  admin.send(Server.recording.record(storm_id, dam_id, :all_clear, at("07:00"), :state_inspection))
  mistake = admin.send(Server.follow_up.reports_and_calls(storm_id, dam_id)).reports[0]
  hiker = recording.NamedSource.someone_else("A hiker")
  admin.send(Server.recording.record(storm_id, next_id, :concern, at("07:00"), hiker, note: "Mud."))
  mistake.id
}

// Sends the calls that the tests can't make up by themselves.
fn tidy_up(admin: TestClient, name: Str) {
  _ = admin.send(Server.importing.add_dams("name,county,inches,downstream\nPond,{name},9,"))
  breached = Details { name: "Breached", county: name, trigger: 1 }
  admin.send(Server.dams.remove(admin.send(Server.dams.add(breached)), Seen.of(breached)))

  storm_id = admin.send(Server.storms.add(large_valley.storm(), second_end: at("07:00")))
  admin.send(
    Server.closing.close(storm_id, Seen.of(admin.send(Server.boards.board(storm_id)).standings))
  )

  admin.send(Server.people.invite(name, "unwanted-{name}@example.com", :owner))
  admin.send(Server.people.withdraw(people.id_of(admin, "unwanted-{name}")))
}
