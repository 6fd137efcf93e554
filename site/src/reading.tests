// Helpers that read the page back, for the page tests.
import test_tabs { BrowserTab, css }

pub fn askers(tab: BrowserTab) -> List<Text> { tab.texts(css(".request h3")) }

// The longest harmless extension, what a longer one does, the word on seats, and the advice.
pub fn facts(tab: BrowserTab, name: Str) -> List<Text> {
  tab.texts(css("[aria-label='{name}’s request'] dd"))
}

// What the timeline says of each of this person's blocks.
pub fn has_block(tab: BrowserTab, summary: Str) -> Bool {
  tab.is_visible(css(".block[aria-label='{summary}']"))
}
