#!/usr/bin/env python3
# Times the night's suggestions in the built app, with 26 desks and 99 points.
import time
from concurrent.futures import ThreadPoolExecutor
from itertools import combinations

from chromium import open_tab
from served import call, publish, report, server

DESKS, POINTS = range(1, 27), range(1, 100)
SETTLED = ".fewest[aria-busy=false] li"
SUGGESTED = """() => [...document.querySelectorAll('.fewest li')].map(it =>
  [...it.querySelectorAll('.badge, b, small')].map(part => part.textContent.replaceAll('Desk ', '')))"""

# Marks a point, and says what the page does until the suggestions have caught up.
WHILE_MARKING = """async label => {
  const box = document.querySelector('.fewest'), start = performance.now()
  let last = start, longest_pause = 0, could_staff = false, was_busy = false
  document.querySelector(`[aria-label='${label}']`).click()
  while (true) {
    await new Promise(done => setTimeout(done))
    longest_pause = Math.max(longest_pause, performance.now() - last)
    last = performance.now()
    if (box.ariaBusy == 'false') return { took: last - start, longest_pause, could_staff, was_busy }
    was_busy = true
    could_staff ||= !!box.querySelector('button:enabled')
  }
}"""


def report_views(ids, is_seen, revision):
    views = [(ids[f"Desk {d}"], ids[f"Point {p}"]) for d in DESKS for p in POINTS if is_seen(d, p)]
    with ThreadPoolExecutor(4) as pool:
        list(pool.map(lambda view: report(*view, "seated", revision), views))


def seconds_to_open(tab):
    start = time.monotonic()
    tab.visit("/night", SETTLED)
    return time.monotonic() - start


def check_scattered_views(tab, ids):
    report_views(ids, lambda desk, point: desk * point % 101 < 24, revision=1)
    for point in range(31, 61):
        call("nights/update", revision=1, change={"mark_critical": ids[f"Point {point}"]})

    # The other scripts are starting their own browsers beside this one, so the best time counts.
    tab.send("Network.enable")
    tab.send("Network.setCacheDisabled", cacheDisabled=True)
    took = min(seconds_to_open(tab) for _ in range(4))
    print(f"scattered views: shown after {took:.2f} s")
    assert tab.run(SUGGESTED) == [
        [
            "Keeps the critical points",
            "6, 16, 17, 20, 23 and 26",
            "Covers 89 of 99, with 89 seated",
            "Misses 1 critical point",
            "Leaves aside 1 critical point that no desk covers",
        ],
        [
            "Loses nothing",
            "1, 14, 19, 22, 23, 24, 25 and 26",
            "Covers 96 of 99, with 96 seated",
            "Misses 1 critical point",
            "Leaves aside 3 points that no desk covers",
        ],
    ], tab.run(SUGGESTED)
    assert took < 2, took


# This is the hardest layout that we know of. The desks are in four groups, and any three from each
# will do, so 490,000 sets tie.
def check_many_ties(tab, ids):
    groups = [DESKS[:7], DESKS[7:14], DESKS[14:20], DESKS[20:]]
    viewers = [desks for group in groups for desks in combinations(group, len(group) - 2)]
    call("draft/publish", seen=call("draft/get"), summary="")
    report_views(ids, lambda desk, point: desk in viewers[(point - 1) % len(viewers)], revision=2)
    for point in POINTS[1:]:
        call("nights/update", revision=2, change={"mark_critical": ids[f"Point {point}"]})

    tab.visit("/night", SETTLED)
    marking = tab.run(WHILE_MARKING, "Critical: Point 1")
    print(f"many ties: {marking}")
    assert tab.run(SUGGESTED) == [
        [
            "Keeps the critical points",
            "Loses nothing",
            "1, 2, 3, 8, 9, 10, 15, 16, 17, 21, 22 and 23",
            "Covers 99 of 99, with 99 seated",
        ]
    ], tab.run(SUGGESTED)
    assert marking["was_busy"] and not marking["could_staff"], marking

    # If the search ran on the page's own thread, it would be one long pause.
    assert marking["longest_pause"] < marking["took"] / 2, marking


with server():
    ids = publish(
        [(f"Desk {n}", n * 13) for n in DESKS], [(f"Point {n}", n * 3, n * 202) for n in POINTS]
    )
    with open_tab() as tab:
        check_scattered_views(tab, ids)
        check_many_ties(tab, ids)
