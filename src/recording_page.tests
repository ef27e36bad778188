// Recorded answers, as the engineers and the owners see them.
import test_tabs { BrowserTab, css, role }
import server/scenarios { becomes_true, wait }
import ./main { play }
import ./testing/screens { call_list, counts, open_board }
import ./testing/small_valley
import ./testing/valley { at }

with scenarios, test_tabs

test "a recorded answer says who recorded it and its source, and an owner's own doesn't" {
  play(() => {
    valley = small_valley.after_storm()
    valley.report("Up", :unreachable, note: "The bridge is out.")
    valley.record("Up", :all_clear, "09:00", note: "She walked in.")
    senders: List<Text> = [
      "Recorded by eve, Mar 1, 2027, 12:00 PM · Source: The owner",
      "Sent by ann, Mar 1, 2027, 12:00 PM",
    ]

    own = valley.ann.open_tab("/")
    expect own.texts(css(".sender")) == senders
      and own.texts(css(".note")) == ["The bridge is out."]
    expect own.texts(css(".reports .badge")) == ["All clear", "Unable to reach"]
    expect own.texts(css(".inspected"))[0] == "Inspected Mar 1, 2027, 9:00 AM"

    tab = open_board(valley)
    tab.click(css(".river button", text: "Up"))
    expect tab.texts(css(".sender")) == senders
    expect tab.texts(css(".note")) == ["She walked in.", "The bridge is out."]
  })
}

test "a concern's card names someone else, whom the dam's owner isn't shown" {
  play(() => {
    valley = small_valley.after_storm()
    valley.record("Up", :concern, "08:00", source: :someone_else("County sheriff"))
    valley.report("Low", :concern)
    tab = open_board(valley)
    expect tab.texts(css(".concern-card .recorded"))
      == ["Recorded by eve · Source: Someone else (County sheriff)"]
    for (name, readers) in [
      ("Up", "Only engineers can read this."),
      ("Low", "The owner who reported it can read this."),
    ] {
      tab.click("Resolve the concern at {name}")
      expect tab.texts(css("dialog small")) == [readers]
      tab.click("Cancel")
    }

    own = valley.ann.open_tab("/")
    expect own.texts(css(".sender"))
      == ["Recorded by eve, Mar 1, 2027, 12:00 PM · Source: Someone else"]
    expect own.texts(css(".check button")) == ["Report"]
  })
}

const seen_field = "When the dam was seen"

fn fill_in(tab: BrowserTab, finding: Str, time: Str, source: Str) {
  tab.click(role(:radio, finding))
  tab.type(seen_field, "2027-03-01T{time}")
  tab.click(role(:radio, source))
}

test "an answer is recorded once from a dam's drawer, and the next form starts blank" {
  play(() => {
    valley = small_valley.after_storm()
    tab = open_board(valley)
    tab.click(css(".ranked button", text: "Pond"))
    tab.click("Record an answer for Pond")
    fill_in(tab, "All clear", "09:00", "State inspection")
    tab.set_network(each(:ok, :lost_request(1), :lost_reply(1)))
    tab.click("Record it")
    wait(45s)
    expect tab.texts(css(".sender"))
      == ["Recorded by eve, Mar 1, 2027, 12:00 PM · Source: State inspection"]
    expect valley.reports_at("Pond").map(it => it.inspected_at) == [at("09:00")]
    tab.click("Close")
    expect call_list(tab) == "Up, Low" and counts(tab) == "2 0 0 1 0"

    tab.click(css(".ranked button", text: "Up"))
    tab.click("Record an answer for Up")
    expect tab.value(seen_field) == "" and tab.count(css("input:checked")) == 0
    for label in ["All clear", "The owner"] { tab.click(role(:radio, label)) }
    tab.click("Record it")
    expect tab.count(css(".field-error")) == 1 and valley.reports_at("Up").is_empty()
  })
}

test "she picks a dam that isn't on the board, and each refusal keeps what she typed" {
  play(() => {
    valley = small_valley.after_storm(in_x: 1)
    tab = open_board(valley)
    tab.click("Record an answer")
    tab.type("Dam", "u")
    tab.click(role(:option, "Up (X)"))
    fill_in(tab, "All clear", "12:30", "Someone else")
    tab.type("Who was it?", " ")
    refused(tab, "Say who it was")
    tab.type("Who was it?", "County sheriff")
    refused(tab, "“Someone else” can only raise a concern.")
    tab.click(role(:radio, "Concern"))
    refused(tab, "That's in the future.")
    tab.type(seen_field, "2027-03-01T08:00")
    refused(tab, "A concern needs a note.")
    tab.type("Note", "Water over the crest")
    tab.click("Record it")

    expect tab.count(css("dialog")) == 0 and counts(tab) == "1 1 0 0 1"
    expect tab.texts(css(".concern-card :is(h2, .note, .recorded)")) == [
      "Concern at Up",
      "Water over the crest",
      "Recorded by eve · Source: Someone else (County sheriff)",
    ]
    expect tab.is_visible("Seen Mar 1, 2027, 8:00 AM")
  })
}

fn refused(tab: BrowserTab, why: Str) {
  tab.click("Record it")
  expect tab.count(css(".field-error"), showing: why) == 1
}

test "what she typed stays if the roll call closes meanwhile, and then she can't record" {
  play(() => {
    valley = small_valley.after_storm()
    tab = open_board(valley)
    tab.click(css(".ranked button", text: "Up"))
    tab.click("Record an answer for Up")
    fill_in(tab, "Concern", "09:00", "The owner")
    tab.type("Note", "A slide.")
    valley.close()
    expect becomes_true(15s, () => tab.count(css(".alert"), showing: "was closed") == 1)
    tab.click("Record it")
    expect tab.has_text(css(".form-error"), "This roll call has been closed.")
    expect tab.value("Note") == "A slide." and tab.value(seen_field) == "2027-03-01T09:00"
    tab.click("Cancel")
    expect not tab.screen().contains("Record an answer")
    tab.click("Close")
    expect not tab.screen().contains("Record an answer")
  })
}

test "she withdraws an answer in the drawer, and its owner sees that without the reason" {
  play(() => {
    valley = small_valley.after_storm()
    valley.record("Up", :all_clear, "09:00", note: "")
    valley.record("Up", :unreachable, "07:00", note: "")
    tab = open_board(valley)
    tab.click(css(".river button", text: "Up"))
    tab.click("Withdraw “All clear” from Mar 1, 2027, 9:00 AM")
    tab.type("Reason", " ")
    tab.click("Withdraw it")
    expect tab.has_text(css(".field-error"), "Say why")
    tab.type("Reason", "That was Low.")
    tab.click("Withdraw it")
    expect tab.count(css("dialog")) == 1 and counts(tab) == "2 0 1 0 0"
    expect tab.texts(css(".decision .note")) == ["That was Low."]
    expect tab.count(css(".reports button")) == 1

    own = valley.ann.open_tab("/")
    for shown in [tab, own] {
      expect shown.texts(css(".reports .badge")) == ["Unable to reach", "Withdrawn"]
      expect shown.texts(css(".reports del")) == ["All clear"]
      expect shown.texts(css(".decision small")) == ["Withdrawn by eve, Mar 1, 2027, 12:00 PM"]
      expect shown.count(css(".badge.success")) == 0
    }

    expect own.count(css(".reports button")) == 0 and not own.received_text().contains("That was")
  })
}

test "only a recorded answer that isn't a concern has the button, and only in an open roll call" {
  play(() => {
    valley = small_valley.after_storm()
    valley.report("Up", :all_clear)
    valley.record("Up", :concern, "08:00")
    valley.resolve_all()
    valley.record("Up", :all_clear, "09:00")
    is_closed = each(false, true)
    if is_closed { valley.close() }
    tab = open_board(valley)
    tab.click(css(".river button", text: "Up"))
    expect tab.count(css(".reports li")) == 3
    expect tab.count(css(".reports button")) == if is_closed { 0 } else { 1 }
    expect tab.texts(css(".sender"))[0]
      == "Recorded by eve, Mar 1, 2027, 12:00 PM · Source: The owner"
  })
}
