// Follows the page's links. Other scenes mostly open a screen by its address.
import test_tabs { BrowserTab, css }
import server/scenarios
import ./main { play }
import ./testing/towers { air, ground, revised_mock_up }

with scenarios, test_tabs

test "the bar leads back to the current grid, and marks the screen that's shown" {
  play(() => {
    tab = revised_mock_up().1.open_tab("/night?revision=1")
    expect tab.texts(css("nav [aria-current=page]")) == ["Quiet night"]
    tab.click("Coverage")
    expect tab.is_visible("Coverage in revision 2")
    expect tab.texts(css("nav [aria-current=page]")) == ["Coverage"]
  })
}

// A link's address is only checked as it's pressed, so this presses each one that fits `selector`.
fn follow_each_link(tab: BrowserTab, selector: Str) {
  start = tab.address()
  for text in tab.texts(css(selector)) {
    link = css(selector, text: text)
    address = tab.attribute(link, "href")
    tab.click(link)

    // The page for an error has no bar.
    expect tab.address() == address and tab.is_visible("Sign out")
    tab.visit(start)
  }
}

test "each link in the bar opens a screen that the person may see" {
  set_time_limit(2m)
  play(() => {
    (lead, ann) = revised_mock_up()
    for person in [lead, ann] {
      follow_each_link(person.open_tab("/report"), ".shell > header a")
    }
  })
}

test "each link on the tower's screens opens a screen that a controller may see" {
  set_time_limit(2m)
  play(() => {
    tab = revised_mock_up().1.open_tab("/")
    for screen in [
      "/",
      "/?revision=1",
      "/report",
      "/report/2/{ground}",
      "/report/1/{air}",
      "/night?revision=1",
      "/revisions",
    ] {
      tab.visit(screen)
      expect tab.count(css("main a")) > 0
      follow_each_link(tab, "main a")
    }
  })
}
