// What scenes do on a screen, and what they read from it.
import test_tabs { BrowserTab, css, wait }

// Gives each open screen time to show what was changed elsewhere, even after a server's restart.
pub fn wait_for_live_updates() { wait(15s) }

// A table's search starts once the typing has paused.
pub fn search_for(tab: BrowserTab, text: Str) {
  tab.type(css("input[type=search]"), text)
  wait(1s)
}

pub fn fill_in(tab: BrowserTab, button: Str, fields: [(Str, Str)]) {
  tab.click(button)
  for (label, text) in fields { tab.type(label, text) }
  tab.click("Save")
}

// Returns the numbers of the points that have this color on the plan of the airfield.
pub fn on_plan(tab: BrowserTab, tone: Str) -> List<Text> {
  tab.texts(css(".plan-point[data-tone={tone}] text"))
}

// A table searches its rows' fields, which may not be what its cells draw.
pub fn expect_search_finds_each(tab: BrowserTab, cells: Str) {
  for shown in tab.texts(css(cells)) {
    search_for(tab, shown)
    expect tab.texts(css(cells)).has(shown)
  }
}

// ## The quiet night

// How many points are seen seated, seen standing, lost and never covered.
pub fn verdict(tab: BrowserTab) -> Text { tab.texts(css(".verdict dd")).join(" ") }

pub fn listed(tab: BrowserTab, outcome: Str) -> List<Text> {
  tab.texts(css("[data-outcome={outcome}] b, [data-outcome={outcome}] small"))
}

pub const ranking = css(".pairs b, .pairs .badge, .pairs small")

pub fn warnings(tab: BrowserTab) -> List<Text> {
  tab.texts(css(".critical-points, .required-desks"))
}
