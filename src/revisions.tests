import test_tabs
import server/scenarios { anonymous }
import ./account { joined }
import ./main { play }

with scenarios

test "a new server has no revisions, and shows a visitor nothing" with test_tabs {
  play(() => {
    expect joined("ann").open_tab("/").is_visible("No layout has been published yet")
    expect anonymous().send(Server.revisions.history()) fails e and e.kind is :signed_out
  })
}
