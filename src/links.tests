// Follows the page's links. Other scenes mostly open a screen by its address.
import test_tabs { css }
import server/scenarios
import ./main { play }
import ./mock_up { revised_mock_up }

with scenarios, test_tabs

test "the bar leads back to the current grid, and marks the screen that's shown" {
  play(() => {
    tab = revised_mock_up().1.open_tab("/night?revision=1")
    expect tab.texts(css("nav [aria-current=page]")) == ["Quiet night"]
    tab.click("Coverage")
    expect tab.is_visible("Coverage in revision 2")
    expect tab.texts(css("nav [aria-current=page]")) == ["Coverage"]
  })
}
