// A dam that's below a concern mustn't look safe, even if it's been cleared.
import test_tabs { css }
import server/scenarios { becomes_true }
import ./boards { open_board }
import ./closing { resolve_all }
import ./main { play }
import ./valley { Valley }

with scenarios, test_tabs

test "a cleared dam below a concern is marked, and isn't green until that's resolved" {
  play(() => {
    valley = Valley.up_and_low().after_rain(3)
    valley.bo.send(valley.report("Low", :all_clear))
    valley.ann.send(valley.report("Up", :concern))
    tab = open_board(valley)
    for low in [css(".chain li"), css(".river li:last-child")] {
      for words in ["Low", "All clear", "Below a concern"] { expect tab.has_text(low, words) }
    }

    expect not tab.has_text(css(".river li:first-child"), "Below a concern")
    expect tab.count(css(".chain .success")) == 0 and tab.count(css("circle.all_clear")) == 0

    resolve_all(valley)
    expect becomes_true(15s, () => tab.count(css("circle.all_clear")) == 1)
    expect tab.texts(css(".river li:last-child small")) == ["All clear"]
  })
}
