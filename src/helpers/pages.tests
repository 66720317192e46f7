// Steps on the page that several scenes take.
import test_tabs { BrowserTab, css }
import server/scenarios { becomes_true, wait }

pub fn confirm_move(tab: BrowserTab, button: Str) {
  expect becomes_true(15s, () => tab.is_visible(button))
  tab.click(button)
  tab.click("Confirm")
}

// Returns the rolls that the desk then lists.
pub fn search_for(tab: BrowserTab, words: Str) -> List<Text> {
  tab.type("Search", words)
  wait(2s)
  tab.texts(css("tbody a"))
}
