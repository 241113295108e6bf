#!/usr/bin/env python3
# A scene reads a sentence in the order that it's stored, but a browser may draw it in another. This
# measures where Chromium draws each character of the sentences that list names.
from collections import namedtuple

from chromium import open_tab
from served import as_new_controller, call, publish, report, server

Character = namedtuple("Character", "text x y")

# Returns the middle of each character that shows, for each run of text in a block of its own.
SENTENCES = """selector => {
  const sentences = new Map(), range = new Range()
  for (const root of document.querySelectorAll(selector)) {
    const texts = document.createTreeWalker(root, NodeFilter.SHOW_TEXT)
    for (let text; text = texts.nextNode();) {
      let block = text.parentElement
      while (getComputedStyle(block).display == 'inline') block = block.parentElement
      if (!sentences.has(block)) sentences.set(block, [])
      for (const found of text.data.matchAll(/[^\\s\\p{C}]/gu)) {
        range.setStart(text, found.index)
        range.setEnd(text, found.index + 1)
        const { x, y, width, height } = range.getBoundingClientRect()
        sentences.get(block).push([found[0], x + width / 2, y + height / 2])
      }
    }
  }
  return [...sentences.values()]
}"""


def sentences(tab, selector):
    return [[Character(*it) for it in sentence] for sentence in tab.run(SENTENCES, selector)]


def text_of(characters):
    return "".join(it.text for it in characters)


def shown(text):
    return "".join(it for it in text if it.isprintable() and not it.isspace())


def is_level(one, other):
    return abs(one.y - other.y) < 8


def comes_before(one, other):
    return one.x < other.x if is_level(one, other) else one.y < other.y


# The whole of each part has to come before the next, from left to right and then down.
def expect_parts(sentence, parts):
    assert text_of(sentence) == shown("".join(parts)), text_of(sentence)
    start = 0
    for part in parts:
        end = start + len(shown(part))
        is_first = all(comes_before(a, b) for a in sentence[start:end] for b in sentence[end:])
        assert is_first, f"{part!a} is out of place in {text_of(sentence)!a}"
        start = end


def check_arabic_names(tab):
    points = ["ممر", "ساحة", "مدرج"] + [f"Point {n}" for n in range(20)]
    ids = publish([("Air", 0)], [(name, 0, 900) for name in points])
    for name, count in [("Ann", 23), ("محمد", 12), ("علي", 8), ("Bo", 4)]:
        with as_new_controller(name):
            for point in points[:count]:
                report(ids["Air"], ids[point], "hidden")
    for point in points[:3]:
        call("nights/update", revision=1, change={"mark_critical": ids[point]})

    tab.visit("/report", ".tried-by")
    [line] = sentences(tab, ".tried-by")
    expect_parts(line, ["Tried by", "Ann", "(23),", "محمد", "(12),", "علي", "(8)", "and", "Bo", "(4)"])
    tab.visit("/night", ".critical-points")
    [warning] = sentences(tab, ".critical-points")
    opening = "3 critical points are out of view:"
    expect_parts(warning, [opening, points[0], ",", points[1], "and", points[2], "."])


with server(), open_tab() as tab:
    check_arabic_names(tab)
