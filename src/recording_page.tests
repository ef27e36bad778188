// Recorded answers, as the engineers and the owners see them.
import test_tabs { css }
import server/scenarios
import ./boards { open_board }
import ./main { play }
import ./recording { noon_after_rain }

with scenarios, test_tabs

test "a recorded answer says who recorded it and its source, and an owner's own doesn't" {
  play(() => {
    valley = noon_after_rain()
    valley.ann.send(valley.report("Up", :unreachable, note: "The bridge is out."))
    valley.eve.send(valley.record("Up", :all_clear, "09:00", note: "She walked in."))
    senders: List<Text> = [
      "Recorded by eve, Mar 1, 2027, 12:00 PM · Source: The owner",
      "Sent by ann, Mar 1, 2027, 12:00 PM",
    ]

    own = valley.ann.open_tab("/")
    expect own.texts(css(".sender")) == senders
      and own.texts(css(".note")) == ["The bridge is out."]
    expect own.texts(css(".reports .badge")) == ["All clear", "Unable to reach"]
    expect own.texts(css(".inspected"))[0] == "Inspected Mar 1, 2027, 9:00 AM"

    tab = open_board(valley)
    tab.click(css(".river button", text: "Up"))
    expect tab.texts(css(".sender")) == senders
    expect tab.texts(css(".note")) == ["She walked in.", "The bridge is out."]
  })
}

test "a concern's card names someone else, whom the dam's owner isn't shown" {
  play(() => {
    valley = noon_after_rain()
    valley.eve.send(valley.record("Up", :concern, "08:00", source: :someone_else("County sheriff")))
    valley.bo.send(valley.report("Low", :concern))
    tab = open_board(valley)
    expect tab.texts(css(".concern-card .recorded"))
      == ["Recorded by eve · Source: Someone else (County sheriff)"]
    for (name, readers) in [
      ("Up", "Only engineers can read this."),
      ("Low", "The owner who reported it can read this."),
    ] {
      tab.click("Resolve the concern at {name}")
      expect tab.texts(css("dialog small")) == [readers]
      tab.click("Cancel")
    }

    own = valley.ann.open_tab("/")
    expect own.texts(css(".sender"))
      == ["Recorded by eve, Mar 1, 2027, 12:00 PM · Source: Someone else"]
    expect own.texts(css(".check button")) == ["Report"]
  })
}
