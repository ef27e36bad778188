// The example in README.md, step by step. If this has to change, so does that.
import test_tabs { css, role }
import server/scenarios
import ./account { signed_in }
import ./main { play }
import ./testing/screens { call_list }

with scenarios, test_tabs

const sample_dams: Str = embed "../docs/sample-dams.csv"

test "a new server gets from the sample dams to a call list, and a concern reorders it" {
  play(() => {
    tab = signed_in("admin").open_tab("/")
    for label in ["Dams", "Import"] { tab.click(label) }
    tab.type("Rows, beginning with their headings", sample_dams)
    tab.click("Import")
    expect tab.is_visible("Added 16 dams.")

    for label in ["Storms", "Enter a storm"] { tab.click(label) }
    tab.type("Name", "First")
    tab.type("When it ended", "2027-03-01T06:00")
    for county in ["Tamarack", "Orrin"] { tab.type("Inches in {county}", "3") }
    tab.click("Start the roll call")
    expect call_list(tab)
      == "Camp Winona Lake, Beaver Meadow, Hemlock Reservoir, Foundry Pond, Pruitt Farm Pond, Whitcomb Mill, Old Ice Pond"

    tab.click(css(".ranked button", text: "Hemlock Reservoir"))
    tab.click("Record an answer for Hemlock Reservoir")
    for label in ["Concern", "State inspection"] { tab.click(role(:radio, label)) }
    tab.type("When the dam was seen", "2027-03-01T08:00")
    tab.type("Note", "Seepage at the toe")
    for label in ["Record it", "Close"] { tab.click(label) }
    expect tab.texts(css(".chain button"))
      == ["Slate Quarry Pond", "Whitcomb Mill", "Eastbridge Waterworks"]
    expect call_list(tab)
      == "Whitcomb Mill, Camp Winona Lake, Beaver Meadow, Foundry Pond, Pruitt Farm Pond, Old Ice Pond"

    for label in ["Dams", "Whitcomb Mill"] { tab.click(label) }
    tab.type("Owner", "admin")
    for label in ["Admin (admin@example.com)", "Save", "Your dams"] { tab.click(label) }
    expect tab.has_text(css(".check"), "There's a concern upstream, at Hemlock Reservoir.")
    expect tab.is_visible("Report on Whitcomb Mill")
  })
}
