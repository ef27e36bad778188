// What a scene reads from the page.
import test_tabs { BrowserTab, css }
import ./valley { Valley }

pub fn open_board(valley: Valley) -> BrowserTab { valley.eve.open_tab("/storms/{valley.storm_id}") }

pub fn call_list(tab: BrowserTab) -> Text { tab.texts(css(".unanswered h3")).join(", ") }

// No answer, concern, unable to reach, all clear, and below a concern.
pub fn counts(tab: BrowserTab) -> Text { tab.texts(css(".counts dd")).join(" ") }

// Returns the text of each cell in one column of the screen's table. The first column is 1.
pub fn column(tab: BrowserTab, number: Int) -> List<Text> {
  tab.texts(css("tbody tr > :nth-child({number})"))
}
