// Who can read a note, a reason or someone else's name, once a dam or a role has changed hands.
// access.tests tries every route for a leak of one.
import test_tabs { css }
import server/scenarios
import ./account { signed_in }
import ./history { ShownRecording }
import ./main { play }
import ./people
import ./testing/large_valley
import ./testing/small_valley
import ./testing/valley { at, check_at, dams_shown_to }

with scenarios, test_tabs

test "a dam's new owner takes over its check, but can't read the last owner's note" {
  play(() => {
    valley = large_valley.after_storm()
    valley.report("Beaver", :unreachable, note: "The gate's code is 1234.")
    expect check_at(valley.ann, "Beaver").reports[0].note?.text == "The gate's code is 1234."
    valley.give_dam("Beaver", to: "bo")

    expect check_at(valley.bo, "Beaver").reports[0].note is none
    expect not dams_shown_to(valley.ann).has("Beaver")
    expect valley.ann.send(valley.report_call("Beaver", :all_clear)) fails e
      and e.kind is :not_found
  })
}

test "the new owner's screen has the open concern, but not its note" {
  play(() => {
    valley = small_valley.after_storm()
    valley.report("Up", :concern, note: "Seepage")
    valley.give_dam("Up", to: "bo")
    (tab, up) = (valley.bo.open_tab("/"), css(".check[aria-label='Up']"))
    expect tab.texts(css(".check h3")) == ["Low", "Up"]
    expect tab.has_text(up, "The concern at this dam stays open until an engineer resolves it.")
    expect tab.has_text(up, "Sent by an earlier owner, whose notes are private")
    expect not tab.screen().contains("Seepage") and not tab.received_text().contains("Seepage")
  })
}

test "a dam's next owner can't read why a concern was resolved" {
  play(() => {
    valley = large_valley.after_storm()
    valley.report("Summit", :concern)
    valley.resolve_all(reason: "Bo's crack is harmless.")
    valley.give_dam("Summit", to: "cy")
    expect check_at(valley.cy, "Summit").reports[0].resolution is some(resolution)
      and resolution.reason is none
  })
}

test "an engineer who becomes an owner can't read what she recorded, even at her own dam" {
  play(() => {
    valley = small_valley.after_storm()
    valley.give_dam("Up", to: "eve")
    valley.record("Up", :concern, "08:00", source: :someone_else("A hiker"))
    valley.resolve_all()
    before = check_at(valley.eve, "Up").reports[0]
    expect before.recording?.informant == "A hiker" and before.resolution?.reason == "Mended."

    signed_in("admin").send(Server.people.set_role(people.id_of(valley.eve, "eve"), :owner))
    after = check_at(signed_in("eve"), "Up").reports[0]
    expect after.recording
      == ShownRecording { engineer: "eve", source: :someone_else, informant: none }
    expect after.note is none and after.resolution is some(resolution) and resolution.reason is none
  })
}
