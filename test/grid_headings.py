#!/usr/bin/env python3
# Any cell of the grid that can be read has to have its desk's letter and name above it, and its
# point's name to its left. This scrolls both the page and the grid at random, and asks Chromium
# what's in view.
import random

from chromium import open_tab
from served import call, publish, report, server

# Each number is a share of how far that can scroll. The page's goes from the grid's top to its end.
SCROLL = """async (page, across, down) => {
  const grid = document.querySelector('[role=region][aria-label=Coverage]')
  const { top, height } = grid.getBoundingClientRect()
  scrollBy(0, top - 100 + page * height)
  grid.scrollTo(across * (grid.scrollWidth - grid.clientWidth), down * (grid.scrollHeight - grid.clientHeight))
  for (const _ of [1, 2, 3]) await new Promise(requestAnimationFrame)
}"""

# Returns each cell whose middle is in view, and whether its headings are too. Chromium finds a cell
# that's behind one of the grid's scroll bars, so those are ruled out first.
CELLS = """() => {
  const table = document.querySelector('.coverage-grid table'), grid = table.parentElement
  const corner = grid.getBoundingClientRect()
  const right = corner.left + grid.clientWidth, bottom = corner.top + grid.clientHeight
  const shows = (element, x, y) => element.contains(document.elementFromPoint(x, y))
  return [...table.querySelectorAll('.cell')].flatMap(cell => {
    const { left, top, width, height } = cell.getBoundingClientRect()
    const x = left + width / 2, y = top + height / 2
    if (x >= right || y >= bottom || y < 0 || !shows(cell, x, y)) return []

    const heading = table.rows[0].cells[cell.closest('td').cellIndex]
    const has_desk = [...heading.children].every(part => {
      const box = part.getBoundingClientRect()
      return box.bottom < y && shows(heading, x, box.top + 1) && shows(heading, x, box.bottom - 1)
    })
    const point = cell.closest('tr').cells[0], name = point.querySelector('b').getBoundingClientRect()
    const has_point = shows(point, name.left + 1, y) && shows(point, name.right - 1, y)
    return [[cell.ariaLabel, has_desk && has_point]]
  })
}"""

WINDOWS = [(1280, 800), (390, 800), (320, 568), (768, 1024), (844, 390)]
chance = random.Random(1)


def expect_headings(tab):
    for window in WINDOWS:
        tab.resize(*window)
        looks = 0
        for scroll in [(0, 0, 0), (0, 1, 1), *([chance.random() for _ in "pad"] for _ in range(8))]:
            tab.run(SCROLL, *scroll)
            cells = tab.run(CELLS)
            looks += bool(cells)
            unnamed = [label for label, is_named in cells if not is_named]
            assert not unnamed, (window, scroll, unnamed[0])
        assert looks >= 4, f"hardly any cells could be read in {window}"


# The notes make the page go on below the grid, so that it can be scrolled right past it.
def add_notes(ids, revision):
    for n in range(16):
        line = {"revision": revision, "desk_id": ids["Desk 0"], "point_id": ids[f"Point {n}"]}
        report(line["desk_id"], line["point_id"], "hidden", revision)
        call("reports/set_note", line=line, change={"was": "", "now": "Behind the pillar"})


with server(), open_tab() as tab:
    add_notes(publish([(f"Desk {n}", 0) for n in range(6)], [(f"Point {n}", 0, 900) for n in range(16)]), 1)
    tab.visit("/", ".notes")
    expect_headings(tab)

    desks = [(f"Desk {n}" + " north apron" * (n % 3), 0) for n in range(6, 26)]
    add_notes(publish(desks, [(f"Point {n}", 0, 900) for n in range(16, 99)]), 2)
    tab.visit("/", ".notes")
    expect_headings(tab)
