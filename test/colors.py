#!/usr/bin/env python3
# A lost point or a hidden view must never look like one that's seen. This looks at the pixels that
# Chromium draws for them, in both the light and the dark look.
import colorsys
from collections import Counter

from chromium import open_tab
from served import call, publish, report, server


# Returns None for a gray, or for the blues of the page and the plan.
def color_of(pixel):
    if max(pixel) - min(pixel) < 16:
        return None
    hue = colorsys.rgb_to_hsv(*pixel)[0] * 360
    if hue <= 15 or hue >= 335:
        return "red"
    return "amber" if 25 <= hue <= 60 else "green" if 90 <= hue <= 170 else None


# An element's fill, its outline and its text all count, so each has to be its color or none.
def expect_color(tab, selector, wanted):
    counts = Counter()
    for pixel, count in Counter(tab.pixels(selector)).items():
        counts[color_of(pixel)] += count
    drawn = [color for color, count in counts.items() if color and count >= 40]
    assert drawn == [wanted], f"{selector} is {drawn}, and should be {wanted}"


def marker(number):
    return f":nth-child({number} of .plan-point) circle"


POINTS = [
    ("Threshold", "Seated", "green"),
    ("Hold", "Standing only", "amber"),
    ("Apron", "Hidden", "red"),
]


def check_screens(tab, air):
    tab.visit("/", ".cell")
    for name, view, color in POINTS:
        expect_color(tab, f"[aria-label='{name} from Air: {view}']", color)

    for screen in ["/night", f"/report/1/{air}"]:
        tab.visit(screen, ".plan-point")
        for number, (_, _, color) in enumerate(POINTS, 1):
            expect_color(tab, marker(number), color)

    for name, view, color in POINTS:
        expect_color(tab, f"[aria-label='{name}: {view}']", color)

    # The legend has to explain the colors that the markers have.
    tab.visit("/night", ".legend")
    for number, color in enumerate(["green", "amber", "red", "red"], 1):
        expect_color(tab, f".legend:nth-child({number})", color)
    expect_color(tab, "[data-outcome=lost] li", "red")

    # No desk covers the hold seated.
    call("nights/update", revision=1, change={"count": "seated_only"})
    tab.visit("/night", "[data-outcome=never_covered]")
    expect_color(tab, marker(2), "red")
    call("nights/update", revision=1, change={"count": "may_stand"})


def white_share(tab, selector):
    pixels = tab.pixels(selector)
    return sum(min(pixel) >= 245 for pixel in pixels) / len(pixels)


# A critical point keeps its color, as a diamond on a white disc. The hold is only seen standing.
def check_critical_points(tab, point_ids):
    for point_id in point_ids:
        call("nights/update", revision=1, change={"mark_critical": point_id})
    tab.visit("/night", ".plan-point.critical")
    for number, color in enumerate(["green", "red", "red"], 1):
        expect_color(tab, marker(number), color)
        assert white_share(tab, marker(number)) > 0.15
    for point_id in point_ids:
        call("nights/update", revision=1, change={"clear_critical": point_id})


with server():
    ids = publish(
        [("Air", 0), ("Ground", 180)], [("Threshold", 0, 2000), ("Hold", 90, 500), ("Apron", 180, 200)]
    )
    for point, sight in [("Threshold", "seated"), ("Hold", "standing"), ("Apron", "hidden")]:
        report(ids["Air"], ids[point], sight)
    report(ids["Ground"], ids["Apron"], "seated")
    call("nights/update", revision=1, change={"tick": ids["Air"]})

    with open_tab() as tab:
        for scheme in ["light", "dark"]:
            tab.set_color_scheme(scheme)
            check_screens(tab, ids["Air"])
            check_critical_points(tab, [ids[name] for name, _, _ in POINTS])
