// The tests' clock starts on Monday, March 1, 2027.
import test_tabs { BrowserTab, css }

pub fn cards_in(tab: BrowserTab, stage: Str) -> List<Text> {
  tab.texts(css("#stage-{stage} .code"))
}

pub fn marks_on(tab: BrowserTab, id: Int) -> List<Text> { tab.texts(css("#card-{id} .marks li")) }

pub fn select(tab: BrowserTab, id: Int) { tab.click(css("#title-{id}")) }

pub fn lines_that_are(tab: BrowserTab, state: Str) -> List<Text> {
  tab.texts(css(".wall .wire[data-state={state}] .line-name"))
}

pub fn towns_that_are(tab: BrowserTab, supply: Str) -> List<Text> {
  tab.texts(css(".wall .town[data-supply={supply}] .name"))
}

pub fn verdicts(tab: BrowserTab) -> List<Text> { tab.texts(css("#study .verdict")) }

pub fn dates_on(tab: BrowserTab, id: Int) -> Text { tab.texts(css("#card-{id} .when"))[0] }
