// An engineer records answers for Up, Low and Pond. The storm ended at six, and it's now noon.
import test_tabs
import server/scenarios { anonymous }
import ./account { signed_in }
import ./history { ShownRecording }
import ./main { play }
import ./people
import ./testing/mail { mail_to, once_mail_has_gone, whole_mail_to }
import ./testing/screens { call_list, open_board }
import ./testing/small_valley
import ./testing/valley { at, check_at }

with scenarios, test_tabs

test "someone else's concern at a dam that wasn't asked warns everyone, and keeps its secrets" {
  play(() => {
    valley = small_valley.after_storm(in_x: 1)
    valley.report("Low", :all_clear)
    (since, sheriff) = (once_mail_has_gone(), NamedSource.someone_else("County sheriff"))
    valley.record("Up", :concern, "08:00", source: sheriff, note: "Water over the crest")
    expect valley.concerns_above("Low") == ["Up"]
    expect mail_to("bo", since) == ["- Low is below the concern at Up."]
    expect mail_to("ann", since) == ["- An engineer recorded a concern for Up, after March storm."]
    for name in ["eve", "admin"] {
      expect mail_to(name, since) == ["- There's a concern at Up, in X."]
    }

    expect valley.close() fails e and e.message.starts_with("Resolve this storm's concerns")
    (ann_tab, bo_tab) = (valley.ann.open_tab("/"), valley.bo.open_tab("/"))
    valley.resolve_all()
    expect call_list(open_board(valley)) == "Up"
    ann_tab.reload()
    valley.give_dam("Up", to: "bo")
    bo_tab.reload()

    for tab in [ann_tab, bo_tab] { expect tab.received_text().contains("someone_else") }
    for secret in ["Water over", "sheriff", "Mended"] {
      for tab in [ann_tab, bo_tab] { expect not tab.received_text().contains(secret) }
      for name in ["ann", "bo", "eve"] { expect not whole_mail_to(name, since).contains(secret) }
    }
  })
}

test "an answer that breaks a rule is refused, saves nothing and mails nobody" {
  play(() => {
    (valley, since) = (small_valley.after_storm(), once_mail_has_gone())
    sheriff = NamedSource.someone_else("County sheriff")
    for (call, why) in [
      (valley.record_call("Up", :all_clear, "09:00", source: sheriff), "can only raise a concern"),
      (
        valley.record_call("Up", :unreachable, "09:00", source: sheriff),
        "can only raise a concern",
      ),
      (valley.record_call("Up", :concern, "09:00", note: " "), "A concern needs a note."),
      (valley.record_call("Up", :all_clear, "12:30"), "That's in the future."),
      (valley.record_call("Up", :concern, "12:30"), "That's in the future."),
      (
        Server.recording.record(valley.storm_id, "gone", :unreachable, at("09:00"), :owner),
        "isn't on the list",
      ),
    ] {
      expect valley.eve.send(call) fails e and e.message.contains(why)
    }

    sound = valley.record_call("Up", :all_clear, "09:00")
    expect valley.ann.send(sound) fails e and e.kind is :forbidden
    expect anonymous().send(sound) fails e and e.kind is :signed_out
    valley.close()
    expect valley.eve.send(sound) fails e and e.message == "This roll call has been closed."
    expect valley.reports_at("Up").is_empty()
    for name in ["ann", "bo", "eve", "admin"] { expect mail_to(name, since).is_empty() }
  })
}

test "the server needs a time, and a name of 1 to 100 characters for someone else" {
  play(() => {
    valley = small_valley.after_storm()
    start = `{"storm_id":"`
      + valley.storm_id
      + `","dam_id":"`
      + valley.dam_id("Up")
      + `","finding":"concern","note":"A slide.",`
    for (rest, is_accepted) in [
      (`"source":"owner"}`, false),
      (named(""), false),
      (named(" \u{a0}"), false),
      (named("é".repeat(101)), false),
      (named("é".repeat(100)), true),
    ] {
      status = valley.eve.post("/_calls/recording/record", start + rest).status()
      expect status == if is_accepted { 200 } else { 400 }
    }

    expect valley.reports_at("Up").size == 1
  })
}

fn named(name: Str) -> Text {
  `"seen_at":"2027-03-01T09:00:00Z","source":{"someone_else":"` + name + `"}}`
}

test "another engineer's answer stops a closing, and a closed roll call says who recorded it" {
  play(() => {
    valley = small_valley.after_storm()
    valley.set_disabled("ann", true)
    (stale, since) = (valley.close_call(), once_mail_has_gone())
    signed_in("admin").send(valley.record_call("Up", :all_clear, "09:00"))
    expect mail_to("ann", since).is_empty()
    expect valley.eve.send(stale) fails e and e.code == "changed_elsewhere"
    valley.close()
    expect valley.answer_at("Up") == :all_clear
    expect valley.reports_at("Up")[0].recording
      == ShownRecording { engineer: "Admin", source: :owner, informant: none }
  })
}

test "an engineer who becomes an owner can't read what she recorded, even at her own dam" {
  play(() => {
    valley = small_valley.after_storm()
    valley.give_dam("Up", to: "eve")
    valley.record("Up", :concern, "08:00", source: :someone_else("A hiker"))
    valley.resolve_all()
    before = check_at(valley.eve, "Up").reports[0]
    expect before.recording?.informant == "A hiker" and before.resolution?.reason == "Mended."

    signed_in("admin").send(Server.people.set_role(people.id_of(valley.eve, "eve"), :owner))
    after = check_at(signed_in("eve"), "Up").reports[0]
    expect after.recording
      == ShownRecording { engineer: "eve", source: :someone_else, informant: none }
    expect after.note is none and after.resolution is some(resolution) and resolution.reason is none
  })
}
