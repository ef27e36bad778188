// An engineer records an answer, from what she's told or what the state saw.
import test_tabs { BrowserTab, css, role }
import server/scenarios { anonymous, becomes_true, wait }
import ./account { signed_in }
import ./history { ShownRecording }
import ./main { play }
import ./testing/mail { mail_to, once_mail_has_gone, whole_mail_to }
import ./testing/screens { call_list, counts, open_board }
import ./testing/small_valley
import ./testing/valley { at }

with scenarios, test_tabs

test "someone else's concern at a dam that wasn't asked warns everyone, and keeps its secrets" {
  play(() => {
    valley = small_valley.after_storm(in_x: 1)
    valley.report("Low", :all_clear)
    (since, sheriff) = (once_mail_has_gone(), NamedSource.someone_else("County sheriff"))
    valley.record("Up", :concern, "08:00", source: sheriff, note: "Water over the crest")
    expect valley.concerns_above("Low") == ["Up"]
    expect mail_to("bo", since) == ["- Low is below the concern at Up."]
    expect mail_to("ann", since) == ["- An engineer recorded a concern for Up, after March storm."]
    for name in ["eve", "admin"] {
      expect mail_to(name, since) == ["- There's a concern at Up, in X."]
    }

    expect valley.close() fails e and e.message.starts_with("Resolve this storm's concerns")
    (ann_tab, bo_tab) = (valley.ann.open_tab("/"), valley.bo.open_tab("/"))
    valley.resolve_all()
    expect call_list(open_board(valley)) == "Up"
    ann_tab.reload()
    valley.give_dam("Up", to: "bo")
    bo_tab.reload()

    for tab in [ann_tab, bo_tab] { expect tab.received_text().contains("someone_else") }
    for secret in ["Water over", "sheriff", "Mended"] {
      for tab in [ann_tab, bo_tab] { expect not tab.received_text().contains(secret) }
      for name in ["ann", "bo", "eve"] { expect not whole_mail_to(name, since).contains(secret) }
    }
  })
}

test "an answer that breaks a rule is refused, saves nothing and mails nobody" {
  play(() => {
    (valley, since) = (small_valley.after_storm(), once_mail_has_gone())
    sheriff = NamedSource.someone_else("County sheriff")
    for (call, why) in [
      (valley.record_call("Up", :all_clear, "09:00", source: sheriff), "can only raise a concern"),
      (
        valley.record_call("Up", :unreachable, "09:00", source: sheriff),
        "can only raise a concern",
      ),
      (valley.record_call("Up", :concern, "09:00", note: " "), "A concern needs a note."),
      (valley.record_call("Up", :all_clear, "12:30"), "That's in the future."),
      (valley.record_call("Up", :concern, "12:30"), "That's in the future."),
      (
        Server.recording.record(valley.storm_id, "gone", :unreachable, at("09:00"), :owner),
        "isn't on the list",
      ),
    ] {
      expect valley.eve.send(call) fails e and e.message.contains(why)
    }

    sound = valley.record_call("Up", :all_clear, "09:00")
    expect valley.ann.send(sound) fails e and e.kind is :forbidden
    expect anonymous().send(sound) fails e and e.kind is :signed_out
    valley.close()
    expect valley.eve.send(sound) fails e and e.message == "This roll call has been closed."
    expect valley.reports_at("Up").is_empty()
    for name in ["ann", "bo", "eve", "admin"] { expect mail_to(name, since).is_empty() }
  })
}

test "the server needs a time, and a name of 1 to 100 characters for someone else" {
  play(() => {
    valley = small_valley.after_storm()
    start = `{"storm_id":"`
      + valley.storm_id
      + `","dam_id":"`
      + valley.dam_id("Up")
      + `","finding":"concern","note":"A slide.",`
    for (rest, is_accepted) in [
      (`"source":"owner"}`, false),
      (named(""), false),
      (named(" \u{a0}"), false),
      (named("é".repeat(101)), false),
      (named("é".repeat(100)), true),
    ] {
      status = valley.eve.post("/_calls/recording/record", start + rest).status()
      expect status == if is_accepted { 200 } else { 400 }
    }

    expect valley.reports_at("Up").size == 1
  })
}

fn named(name: Str) -> Text {
  `"seen_at":"2027-03-01T09:00:00Z","source":{"someone_else":"` + name + `"}}`
}

test "another engineer's answer stops a closing, and a closed roll call says who recorded it" {
  play(() => {
    valley = small_valley.after_storm()
    valley.set_disabled("ann", true)
    (stale, since) = (valley.close_call(), once_mail_has_gone())
    signed_in("admin").send(valley.record_call("Up", :all_clear, "09:00"))
    expect mail_to("ann", since).is_empty()
    expect valley.eve.send(stale) fails e and e.code == "changed_elsewhere"
    valley.close()
    expect valley.answer_at("Up") == :all_clear
    expect valley.reports_at("Up")[0].recording
      == ShownRecording { engineer: "Admin", source: :owner, informant: none }
  })
}

// ## Through the page

test "a recorded answer says who recorded it and its source, and an owner's own doesn't" {
  play(() => {
    valley = small_valley.after_storm()
    valley.report("Up", :unreachable, note: "The bridge is out.")
    valley.record("Up", :all_clear, "09:00", note: "She walked in.")
    senders: List<Text> = [
      "Recorded by eve, Mar 1, 2027, 12:00 PM · Source: The owner",
      "Sent by ann, Mar 1, 2027, 12:00 PM",
    ]

    own = valley.ann.open_tab("/")
    expect own.texts(css(".sender")) == senders
      and own.texts(css(".note")) == ["The bridge is out."]
    expect own.texts(css(".reports .badge")) == ["All clear", "Unable to reach"]
    expect own.texts(css(".inspected"))[0] == "Inspected Mar 1, 2027, 9:00 AM"

    tab = open_board(valley)
    tab.click(css(".river button", text: "Up"))
    expect tab.texts(css(".sender")) == senders
    expect tab.texts(css(".note")) == ["She walked in.", "The bridge is out."]
  })
}

test "a concern's card names someone else, whom the dam's owner isn't shown" {
  play(() => {
    valley = small_valley.after_storm()
    valley.record("Up", :concern, "08:00", source: :someone_else("County sheriff"))
    valley.report("Low", :concern)
    tab = open_board(valley)
    expect tab.texts(css(".concern-card .recorded"))
      == ["Recorded by eve · Source: Someone else (County sheriff)"]
    for (name, readers) in [
      ("Up", "Only engineers can read this."),
      ("Low", "The owner who reported it can read this."),
    ] {
      tab.click("Resolve the concern at {name}")
      expect tab.texts(css("dialog small")) == [readers]
      tab.click("Cancel")
    }

    own = valley.ann.open_tab("/")
    expect own.texts(css(".sender"))
      == ["Recorded by eve, Mar 1, 2027, 12:00 PM · Source: Someone else"]
    expect own.texts(css(".check button")) == ["Report"]
  })
}

const seen_field = "When the dam was seen"

fn fill_in(tab: BrowserTab, finding: Str, time: Str, source: Str) {
  tab.click(role(:radio, finding))
  tab.type(seen_field, "2027-03-01T{time}")
  tab.click(role(:radio, source))
}

test "an answer is recorded once from a dam's drawer, and the next form starts blank" {
  play(() => {
    valley = small_valley.after_storm()
    tab = open_board(valley)
    tab.click(css(".ranked button", text: "Pond"))
    tab.click("Record an answer for Pond")
    fill_in(tab, "All clear", "09:00", "State inspection")
    tab.set_network(each(:ok, :lost_request(1), :lost_reply(1)))
    tab.click("Record it")
    wait(45s)
    expect tab.texts(css(".sender"))
      == ["Recorded by eve, Mar 1, 2027, 12:00 PM · Source: State inspection"]
    expect valley.reports_at("Pond").map(it => it.inspected_at) == [at("09:00")]
    tab.click("Close")
    expect call_list(tab) == "Up, Low" and counts(tab) == "2 0 0 1 0"

    tab.click(css(".ranked button", text: "Up"))
    tab.click("Record an answer for Up")
    expect tab.value(seen_field) == "" and tab.count(css("input:checked")) == 0
    for label in ["All clear", "The owner"] { tab.click(role(:radio, label)) }
    tab.click("Record it")
    expect tab.count(css(".field-error")) == 1 and valley.reports_at("Up").is_empty()
  })
}

test "she picks a dam that isn't on the board, and each refusal keeps what she typed" {
  play(() => {
    valley = small_valley.after_storm(in_x: 1)
    tab = open_board(valley)
    tab.click("Record an answer")
    tab.type("Dam", "u")
    tab.click(role(:option, "Up (X)"))
    fill_in(tab, "All clear", "12:30", "Someone else")
    tab.type("Who was it?", " ")
    refused(tab, "Say who it was")
    tab.type("Who was it?", "County sheriff")
    refused(tab, "“Someone else” can only raise a concern.")
    tab.click(role(:radio, "Concern"))
    refused(tab, "That's in the future.")
    tab.type(seen_field, "2027-03-01T08:00")
    refused(tab, "A concern needs a note.")
    tab.type("Note", "Water over the crest")
    tab.click("Record it")

    expect tab.count(css("dialog")) == 0 and counts(tab) == "1 1 0 0 1"
    expect tab.texts(css(".concern-card :is(h2, .note, .recorded)")) == [
      "Concern at Up",
      "Water over the crest",
      "Recorded by eve · Source: Someone else (County sheriff)",
    ]
    expect tab.is_visible("Seen Mar 1, 2027, 8:00 AM")
  })
}

fn refused(tab: BrowserTab, why: Str) {
  tab.click("Record it")
  expect tab.count(css(".field-error"), showing: why) == 1
}

test "what she typed stays if the roll call closes meanwhile, and then she can't record" {
  play(() => {
    valley = small_valley.after_storm()
    tab = open_board(valley)
    tab.click(css(".ranked button", text: "Up"))
    tab.click("Record an answer for Up")
    fill_in(tab, "Concern", "09:00", "The owner")
    tab.type("Note", "A slide.")
    valley.close()
    expect becomes_true(15s, () => tab.count(css(".alert"), showing: "was closed") == 1)
    tab.click("Record it")
    expect tab.has_text(css(".form-error"), "This roll call has been closed.")
    expect tab.value("Note") == "A slide." and tab.value(seen_field) == "2027-03-01T09:00"
    tab.click("Cancel")
    expect not tab.screen().contains("Record an answer")
    tab.click("Close")
    expect not tab.screen().contains("Record an answer")
  })
}
