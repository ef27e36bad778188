import ./report { found, hour }
import ./river { linked }
import ./storm { Reading }

// Three inches have fallen on each of these dams, which is enough to call for a check.
fn after_rain(links: Str, concerned: List<Text> = []) -> Facts {
  storm = Storm("March", hour(6), [Reading { county: "Alder", inches: 3 }])
  var facts = Facts { storm_id: "march", storm, dams: linked(links), reports: Map(), concerned }
  for id in concerned { facts.reports[id] = [found(:concern, 7)] }
  facts
}

fn set_trigger(edit facts: Facts, id: Str, trigger: dam.Trigger) {
  if edit facts.dams.get(id) is some(saved) { saved.trigger = trigger }
}

fn call_order(facts: Facts) -> Text {
  ranked(lines(facts), :silent).map(line => line.dam_id).join(" ")
}

test "dams below a concern come first, and then those with the most beneath them" {
  rivers = "a z>y y>x x>w w m>n n>a"
  expect call_order(after_rain(rivers)) == "z m y n x a w"
  expect call_order(after_rain(rivers, concerned: ["m"])) == "n a z y x w"
  expect call_order(after_rain("")) == ""
}

test "a tie goes to the dam that's furthest over its trigger, and then by name" {
  var facts = after_rain("c b a")
  set_trigger(edit facts, "b", 1)
  expect call_order(facts) == "b a c"
}

test "a flag passes through dams that are clear or weren't asked, which still count as beneath" {
  var facts = after_rain("top>a a>clear clear>dry dry>last last side>last", concerned: ["a"])
  facts.reports["clear"] = [found(:all_clear, 8)]
  set_trigger(edit facts, "dry", 9)
  roll = lines(facts)
  expect roll.filter(line => line.is_flagged()).map(line => line.dam_id) == ["clear", "dry", "last"]
  expect roll[0].dams_below == 4 and call_order(facts) == "last top side"
  expect Tally(roll) == Tally { silent: 3, concern: 1, unreachable: 0, all_clear: 1, flagged: 3 }
}

test "a dam with a concern from another storm is still asked, and can't be cleared" {
  var facts = Facts { ..after_rain("a"), concerned: ["a"] }
  expect call_order(facts) == "a"
  facts.reports["a"] = [found(:all_clear, 8)]
  expect lines(facts)[0].answer == :concern
}
