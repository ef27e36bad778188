// An owner who can't report on a dam is told to phone. The dams are Up, Low and Pond.
import test_tabs { BrowserTab, css }
import server/scenarios { becomes_true }
import ./closing { resolve_all }
import ./main { play }
import ./people
import ./valley { Valley }

with scenarios, test_tabs

fn says_to_phone(tab: BrowserTab) -> Bool {
  tab.is_visible(
    "If you're worried about a dam that you can't report on here, phone the engineer. If it may be failing, call 911 first."
  )
}

test "an owner is told to phone whenever a dam has no form, even if it goes as they write" {
  play(() => {
    valley = Valley.with_pond().after_rain(1)
    (ann_tab, bo_tab) = (valley.ann.open_tab("/"), valley.bo.open_tab("/"))
    expect says_to_phone(bo_tab) and not says_to_phone(ann_tab)

    _ = valley.ann.send(valley.report("Up", :concern))
    expect becomes_true(15s, () => bo_tab.is_visible("Report on Low"))
    expect not says_to_phone(bo_tab)
    for label in ["Report on Low", "Concern"] { bo_tab.click(label) }
    bo_tab.type("What did you see?", "Seepage at the toe.")
    resolve_all(valley)
    expect becomes_true(15s, () => not bo_tab.is_visible("Send report"))
    expect bo_tab.has_text(css("body"), "Seepage at the toe.") and says_to_phone(bo_tab)

    ann_id = people.id_of(valley.eve, "ann")
    valley.change_dam("Low", dam => { dam.owner_id = ann_id })
    expect becomes_true(15s, () => says_to_phone(ann_tab))
    expect ann_tab.texts(css(".check h3")) == ["Up"] and ann_tab.is_visible("Check needed")
  })
}
