#!/usr/bin/env python3
# src/plan.tests reads where markers go, but their outlines and labels get their sizes from the
# style sheet. This measures those in Chromium, on the most crowded plan.
import math
from itertools import combinations

from chromium import open_tab
from served import call, publish, report, server

# `reach` is from a marker's middle to the outside of its outline, in the plan's units.
MARKERS = """selector => [...document.querySelectorAll(selector)].map(marker => {
  const shape = marker.firstElementChild, label = marker.lastElementChild
  const box = shape.getBBox(), text = label.getBBox()
  const outline = parseFloat(getComputedStyle(shape).strokeWidth.replace('calc(', ''))
  return {
    label: label.textContent,
    at: [box.x + box.width / 2, box.y + box.height / 2],
    reach: (box.width + outline) / 2,
    label_size: Math.max(text.width, text.height) / box.width,
  }
})"""

STROKES = """selector => [...document.querySelectorAll(selector)].map(line => {
  const { stroke, strokeWidth } = getComputedStyle(line)
  return { color: stroke, width: parseFloat(strokeWidth.replace('calc(', '')) }
})"""


def across_squares(one, other):
    return max(abs(one[0] - other[0]), abs(one[1] - other[1]))


def expect_readable(markers, distance):
    for one, other in combinations(markers, 2):
        assert distance(one["at"], other["at"]) >= one["reach"] + other["reach"], (one, other)
    for marker in markers:
        assert 0.4 <= marker["label_size"] <= 0.9, marker


with server():
    ids = publish(
        [(f"Desk {n}", 90) for n in range(26)], [(f"Point {n}", 270, 2000) for n in range(99)]
    )

    # Two points are in view. The rest are lost, which gives them the widest outline.
    for n in range(99):
        report(ids["Desk 1"], ids[f"Point {n}"], "seated")
    report(ids["Desk 0"], ids["Point 97"], "seated")
    report(ids["Desk 0"], ids["Point 98"], "standing")
    call("nights/update", revision=1, change={"tick": ids["Desk 0"]})
    for n in range(0, 99, 3):
        call("nights/update", revision=1, change={"mark_critical": ids[f"Point {n}"]})

    with open_tab() as tab:
        tab.visit("/night", ".plan-point")
        desks, points = tab.run(MARKERS, ".plan-desk"), tab.run(MARKERS, ".plan-point")
        tethers, rays = tab.run(STROKES, ".tether"), tab.run(STROKES, ".ray")

assert (len(desks), len(points), len(tethers), len(rays)) == (26, 99, 25 + 98, 2)
expect_readable(desks, across_squares)
expect_readable(points, math.dist)

# A line to a true place shows, but can't be taken for a line of sight.
for tether in tethers:
    assert tether["color"] not in ["none"] + [ray["color"] for ray in rays], tether
    assert all(0 < tether["width"] < ray["width"] for ray in rays), tether
