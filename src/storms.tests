// Entering a storm, and correcting it.
import test_tabs { css }
import server/scenarios
import ./main { play }
import ./testing/large_valley
import ./testing/valley { at }

with scenarios

test "an engineer enters a storm, and later adds a reading" with test_tabs {
  play(() => {
    eve = large_valley.before_storm().eve
    tab = eve.open_tab("/storms/new")
    tab.type("Name", "Thaw")
    tab.type("When it ended", "2027-03-01T06:00")
    tab.click("Start the roll call")
    expect tab.is_visible("Enter the rainfall for at least one county.")
    tab.type("Inches in Birch", "2.5")
    tab.type("When it ended", "2027-03-01T18:00")
    tab.click("Start the roll call")
    expect tab.is_visible("That's in the future. Enter a storm once it has ended.")
    tab.type("When it ended", "2027-03-01T06:00")
    tab.click("Start the roll call")

    id = tab.address().replace("/storms/", "")
    tab.visit("/storms/{id}/correct")
    expect tab.count(css(".gauges input")) == 3
    tab.type("Inches in Cedar", "0")
    tab.click("Save")
    saved = eve.send(Server.storms.one(id))
    expect saved.ended_at == at("06:00")
    expect saved.rainfall == [
      CountyRain { county: "Alder" },
      CountyRain { county: "Birch", inches: 2.5 },
      CountyRain { county: "Cedar", inches: 0 },
    ]
  })
}

test "a county can't have two readings" {
  play(() => {
    var storm = large_valley.storm()
    storm.rainfall.push(CountyRain { county: "ALDER", inches: 9 })
    expect large_valley.before_storm().eve.send(Server.storms.add(storm)) fails e
      and e.message == "A county can only have one reading."
  })
}
