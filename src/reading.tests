// What scenes read from a tab. A helper that only one subject needs stays with that subject.
import test_tabs { BrowserTab, css }

// The top of What if: the commission, how many can't be made, and how many are agreed.
pub fn score(tab: BrowserTab) -> List<Text> { tab.texts(css(".scoreboard dd")) }

pub fn being_tried(tab: BrowserTab) -> List<Text> { tab.texts(css(".trying li")) }

// A suggestion's card leaves out how many can't be made, if it wouldn't change that.
pub fn card_figures(tab: BrowserTab) -> List<Text> { tab.texts(css(".suggestion dd")) }

// What the suggestions' cards say of the plan, and their buttons.
pub fn card_offers(tab: BrowserTab) -> List<Text> {
  tab.texts(css(".suggestion .badge, .suggestion button"))
}

// How many suggestions the main menu says there are to answer, if it has a number.
pub fn badge(tab: BrowserTab) -> List<Text> { tab.texts(css("nav .badge")) }

// A piece's six figures on Commission, from how many are needed to how many can't be made.
pub fn commission_row(tab: BrowserTab, name: Str) -> List<Text> {
  cells = tab.texts(css("tbody td"))
  start = cells.find(name) else panic("{name} isn't listed")
  cells[start + 1..start + 7]
}

// Each agreement's terms, and then its badges.
pub fn agreements_shown(tab: BrowserTab) -> List<Text> {
  tab.texts(css(".agreements :is(.terms, .badge)"))
}

pub fn warnings(tab: BrowserTab, within: Str = "body") -> List<Text> {
  tab.texts(css("{within} .alert.warning"))
}
