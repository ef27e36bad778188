// Resolving a concern, after which its dam needs another look.
import test_tabs { BrowserTab, css }
import server/scenarios { becomes_true, wait }
import ./concerns
import ./main { play }
import ./model/report { Answer, Finding }
import ./model/storm { Rainfall }
import ./testing/large_valley
import ./testing/mail { mail_to, once_mail_has_gone }
import ./testing/screens { call_list, counts, open_board }
import ./testing/small_valley
import ./testing/valley { at, check_at }

with scenarios, test_tabs

test "a concern is resolved once, and a second at the same dam stays open" {
  play(() => {
    valley = large_valley.after_storm()
    valley.report("Summit", :concern)
    resolving = Server.concerns.resolve(valley.open_concern_ids()[0], "Debris cleared.")
    valley.report("Summit", :concern, time: "08:30")
    valley.eve.send(resolving)
    expect valley.eve.send(resolving) fails e
      and e.message == "That concern has already been resolved."
    expect check_at(valley.ann, "Orchard").concerns_above == ["Summit"]
  })
}

test "a dam that had a concern is asked for another look, whatever its rainfall" {
  play(() => {
    in_y: Rainfall? = each(some(1), none)
    valley = small_valley.without_pond().after(small_valley.storm(in_y: in_y))
    valley.report("Up", :concern, time: "08:00")
    valley.report("Low", :concern, time: "09:00")
    since = once_mail_has_gone()
    valley.resolve_all()

    tab = open_board(valley)
    expect call_list(tab) == "Up, Low" and counts(tab) == "2 0 0 0 0"
    tab.click("Close roll call")
    expect tab.has_text(css("dialog"), "Nobody has seen 2 dams since the storm.")
    expect mail_to("bo", since) == ["- Low needs a check after March storm."]
    counties = valley.board().counties
    expect counties.map(row => row.dams_affected) == [1, 0]

    own = valley.bo.open_tab("/")
    expect own.is_visible("The state is waiting for 1 report from you.")
    expect own.is_visible("Check needed")
    expect own.texts(css(".reason"))
      == ["A concern was reported here, so the dam needs another look, whatever its rainfall."]

    expect valley.report("Low", :all_clear, time: "08:30") fails e
      and e.message.starts_with("That's before the concern was seen")
    valley.report("Low", :all_clear, time: "10:00")
    expect counts(open_board(valley)) == "1 0 0 1 0"
  })
}

test "a dam that had too little rain stays in sight once its concern is resolved" {
  play(() => {
    valley = large_valley.after_storm()
    valley.report("Summit", :concern, note: "A crack.")
    valley.correct_storm(storm => { storm.rainfall[0].inches = 1 })
    valley.resolve_all(reason: "Patched. Keep an eye on it.")

    tab = open_board(valley)
    expect call_list(tab) == "Beaver, Mill, Summit, Orchard, Lone Pond"
    tab.click("Every answer")
    expect tab.texts(css("tbody button")).has("Summit")
    tab.click(css("tbody button", text: "Summit"))
    expect tab.texts(css("dialog .note")) == ["A crack.", "Patched. Keep an eye on it."]

    expect valley.bo.open_tab("/").is_visible("Patched. Keep an eye on it.")
    valley.report("Summit", :concern, time: "08:30", note: "It's opened again.")
    expect check_at(valley.ann, "Orchard").concerns_above == ["Summit"]
  })
}

// ## What the dialog says will become of the dam

fn says(tab: BrowserTab, words: Str) -> Bool { tab.has_text(css("dialog"), words) }

// Opens the dialog for the first concern that's listed.
fn begin_resolving(tab: BrowserTab) {
  tab.click(css(".concern-card:first-child button.end"))
  tab.type("What was found or done", "It's a spring.")
}

test "the dialog keeps up with a report that arrives, and keeps the reason" {
  play(() => {
    valley = small_valley.after_storm()
    valley.report("Up", :concern, time: "08:00")
    tab = open_board(valley)
    begin_resolving(tab)
    expect says(tab, "Up will go on the call list.")
    valley.report("Up", :all_clear, time: "09:00")
    expect becomes_true(15s, () => says(tab, "Up will be all clear."))
    expect not says(tab, "call list") and not says(tab, "another look")
    expect tab.value("What was found or done") == "It's a spring."
    tab.click("Resolve it")
    expect valley.answer_at("Up") == :all_clear and counts(tab) == "2 0 0 1 0"
  })
}

test "of two concerns, the first leaves a concern, and the second leaves what was sent since" {
  play(() => {
    valley = small_valley.after_storm()
    for time in ["08:00", "09:00"] { valley.report("Up", :concern, time: time) }

    valley.report("Up", :unreachable, time: "10:00")
    tab = open_board(valley)
    tab.click(css(".concern-card:nth-child({each(1, 2)}) button.end"))
    tab.type("What was found or done", "It's a spring.")
    expect says(tab, "Up will still have a concern.")
    tab.click("Resolve it")
    expect valley.answer_at("Up") == :concern and counts(tab) == "2 1 0 0 1"

    begin_resolving(tab)
    expect says(tab, "Up will be unable to reach.")
    tab.click("Resolve it")
    expect valley.answer_at("Up") == :unreachable and counts(tab) == "2 0 1 0 0"
  })
}

test "it keeps up with a correction and more concerns, even if its card moves" {
  play(() => {
    valley = small_valley.after_storm()
    valley.report("Low", :concern, time: "08:00")
    valley.report("Low", :all_clear, time: "09:00")
    tab = open_board(valley)
    begin_resolving(tab)
    expect says(
      tab,
      "In this roll call, Low will be all clear. The concern will stop flagging the dams below.",
    )
    valley.correct_end("10:00")
    expect becomes_true(15s, () => says(tab, "Low will go on the call list."))
    valley.report("Up", :concern)
    valley.report("Low", :concern)
    expect becomes_true(
      15s,
      () => says(tab, "Low will still have a concern. Another concern there is open"),
    )
    expect tab.texts(css(".concern-card h2"))[0] == "Concern at Up"
    expect tab.value("What was found or done") == "It's a spring."
    tab.click("Resolve it")
    expect tab.texts(css(".concern-card h2")) == ["Concern at Up", "Concern at Low"]
  })
}

test "she can't confirm until the dialog has said, and it does once the connection is back" {
  play(() => {
    valley = small_valley.after_storm()
    valley.report("Up", :concern)
    tab = open_board(valley)
    tab.set_network(:offline)
    begin_resolving(tab)
    wait(2m)
    expect tab.is_disabled("Resolve it")
    tab.set_network(:ok)
    expect becomes_true(45s, () => says(tab, "Up will go on the call list."))
    tab.click("Resolve it")
    expect valley.answer_at("Up") == :silent
  })
}

test "asking what will happen resolves nothing and mails nobody" {
  play(() => {
    valley = small_valley.after_storm()
    valley.report("Up", :concern)
    (tab, since) = (open_board(valley), once_mail_has_gone())
    begin_resolving(tab)
    tab.click("Cancel")
    expect valley.answer_at("Up") == :concern and mail_to("ann", since).is_empty()
  })
}

// ## The dialog is right, whatever has been reported

table promise(standing: Answer?) -> Str {
  none               => "Up will not be asked."
  some(:silent)      => "Up will go on the call list."
  some(:concern)     => "Up will still have a concern."
  some(:unreachable) => "Up will be unable to reach."
  some(:all_clear)   => "Up will be all clear."
}

type Hour = Int where 6 <= it <= 9
data Entry { finding: Finding, hour: Hour, is_for_other: Bool }
type Entries = List<Entry> where it.size <= 4

test "resolving leaves the dam as the dialog said, in the roll call on the screen" (
  is_affected: Bool,
  is_from_other: Bool,
  before: Entries,
  after: Entries,
) {
  set_time_limit(5m)
  concern = Entry { finding: :concern, hour: 7, is_for_other: is_from_other }
  _ = resolve_each(is_affected, before + [concern] + after)
}

test "another storm's concern can leave it in each of the five ways" {
  other = Entry { finding: :concern, hour: 7, is_for_other: true }
  own = Entry { finding: each(Finding.all), hour: 8, is_for_other: false }
  expect resolve_each(false, [other, own])[0]?.name == own.finding.name
  expect resolve_each(false, [own, other]).last()
    == some(if own.finding == :concern { some(:silent) } else { none })
}

// Records these for Up, resolves each concern from one board, and returns how each left the dam.
fn resolve_each(is_affected: Bool, entries: [Entry]) -> List<Answer?> {
  var standings = List<Answer?>()
  play(() => {
    other = small_valley.after_storm()
    shown =
      other.after(small_valley.storm(in_x: if is_affected { 3 } else { 1 }, ended_at: at("07:00")))
    for entry in entries {
      roll = if entry.is_for_other { other } else { shown }
      _ = roll.eve.post_call(roll.record_call("Up", entry.finding, "0{entry.hour}:00"))
    }

    tab = open_board(shown)
    for _ in 0..entries.count(entry => entry.finding == :concern) {
      begin_resolving(tab)
      said = tab.texts(css("dialog")).join(" ")
      tab.click("Resolve it")
      standing = shown.answer_at("Up")
      for possible in [none] + Answer.all.map(answer => some(answer)) {
        expect said.contains(promise(possible)) == (possible == standing)
      }

      expect said.contains("stop flagging") == (tab.count(css(".concern-card")) == 0)
      standings.push(standing)
    }
  })

  standings
}
