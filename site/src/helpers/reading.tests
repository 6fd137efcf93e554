// Reads back what a tab shows, or has saved.
import json
import test_tabs { BrowserTab, TabStorageArea, css }
import ../day { Day }
import ../today { SavedDay }

pub fn askers(tab: BrowserTab) -> List<Text> { tab.texts(css(".request h3")) }

// The longest harmless extension, what a longer one does, the word on seats, and the advice.
pub fn facts(tab: BrowserTab, name: Str) -> List<Text> {
  tab.texts(css("[aria-label='{name}’s request'] dd"))
}

// What the timeline says of each of this person's blocks.
pub fn has_block(tab: BrowserTab, summary: Str) -> Bool {
  tab.is_visible(css(".block[aria-label='{summary}']"))
}

// When and where each person in the line will sit down.
pub fn turns(tab: BrowserTab) -> List<Text> { tab.texts(css(".turn")) }

pub fn notices(tab: BrowserTab) -> List<Text> { tab.texts(css(".room > .alert")) }

// All that the open form warns of or explains, its refusal included.
pub fn form_notices(tab: BrowserTab) -> List<Text> { tab.texts(css("dialog .alert")) }

// Why the open form was refused, if it says so.
pub fn refusals(tab: BrowserTab) -> List<Text> { tab.texts(css("dialog [role=alert]")) }

// What the open form says that a breakdown, a repair or a correction would do.
pub fn impact_list(tab: BrowserTab) -> List<Text> { tab.texts(css(".impact li")) }

pub fn stored_day(tab: BrowserTab) -> Day? {
  tab.stored(:local, "today").map(it => json.decode<SavedDay>(it).day)
}

// Whether the text is anywhere in the browser's storage.
pub fn is_stored(tab: BrowserTab, text: Str) -> Bool {
  TabStorageArea.all.any(area => {
    tab.stored_keys(area).any(key => tab.stored(area, key)?.contains(text) == true)
  })
}
