#!/usr/bin/env python3
# A scene reads a sentence in the order that it's stored, but a browser may draw it in another. This
# measures where Chromium draws each character of the sentences that list names.
import random
import re
from collections import namedtuple

from chromium import open_tab
from served import as_newcomer, call, publish, report, server

Character = namedtuple("Character", "text x y")

# Returns the middle of each character that shows, for each run of text in a block of its own.
SENTENCES = """selector => {
  const sentences = new Map(), range = new Range()
  for (const root of document.querySelectorAll(selector)) {
    const texts = document.createTreeWalker(root, NodeFilter.SHOW_TEXT)
    for (let text; text = texts.nextNode();) {
      let block = text.parentElement
      if (!block.checkVisibility()) continue
      while (getComputedStyle(block).display == 'inline') block = block.parentElement
      if (!sentences.has(block)) sentences.set(block, [])
      for (const found of text.data.matchAll(/[^\\s\\p{C}]/gu)) {
        range.setStart(text, found.index)
        range.setEnd(text, found.index + 1)
        const { x, y, width, height } = range.getBoundingClientRect()
        sentences.get(block).push([found[0], x + width / 2, y + height / 2])
      }
    }
  }
  return [...sentences.values()]
}"""


def sentences(tab, selector):
    return [[Character(*it) for it in sentence] for sentence in tab.run(SENTENCES, selector)]


def text_of(characters):
    return "".join(it.text for it in characters)


def shown(text):
    return "".join(it for it in text if it.isprintable() and not it.isspace())


def is_level(one, other):
    return abs(one.y - other.y) < 8


def comes_before(one, other):
    return one.x < other.x if is_level(one, other) else one.y < other.y


# The whole of each part has to come before the next, from left to right and then down.
def expect_parts(sentence, parts):
    assert text_of(sentence) == shown("".join(parts)), text_of(sentence)
    start = 0
    for part in parts:
        end = start + len(shown(part))
        is_first = all(comes_before(a, b) for a in sentence[start:end] for b in sentence[end:])
        assert is_first, f"{part!a} is out of place in {text_of(sentence)!a}"
        start = end


def check_arabic_names(tab):
    points = ["ممر", "ساحة", "مدرج"] + [f"Point {n}" for n in range(20)]
    ids = publish([("Air", 0)], [(name, 0, 900) for name in points])
    for name, count in [("Ann", 23), ("محمد", 12), ("علي", 8), ("Bo", 4)]:
        with as_newcomer(name):
            for point in points[:count]:
                report(ids["Air"], ids[point], "hidden")
    for point in points[:3]:
        call("nights/update", revision=1, change={"mark_critical": ids[point]})

    tab.visit("/report", ".tried-by")
    [line] = sentences(tab, ".tried-by")
    expect_parts(line, ["Tried by", "Ann", "(23),", "محمد", "(12),", "علي", "(8)", "and", "Bo", "(4)"])
    tab.visit("/night", ".critical-points")
    [warning] = sentences(tab, ".critical-points")
    opening = "3 critical points are out of view:"
    expect_parts(warning, [opening, points[0], ",", points[1], "and", points[2], "."])


# Whether each reads from right to left. Some start or end with something that doesn't, and the last
# four have direction marks or a paragraph break that could reach beyond the name.
NAMES = {
    "Tower": False,
    "برج": True,
    "מגדל צפון": True,
    "موقف B": True,
    "27 طريق": True,
    "Pier رصيف": False,
    "Gate\u202e12": False,
    "Bay \u2067خليج": False,
    "Dock\u2069 حوض": False,
    "Lane\u2029مسار": False,
}
READS_LEFTWARD = {shown(name): is_leftward for name, is_leftward in NAMES.items()}
ANY_NAME = re.compile(f"({'|'.join(READS_LEFTWARD)})")
chance = random.Random(1)


# Returns how many names it has.
def expect_names_in_order(sentence):
    text = text_of(sentence)
    expect_parts(sentence, ANY_NAME.split(text))
    found = list(ANY_NAME.finditer(text))
    for name in found:
        first, last = sentence[name.start()], sentence[name.end() - 1]
        if len(found) > 1 and is_level(first, last):
            assert (last.x < first.x) == READS_LEFTWARD[name[0]], f"{name[0]!a} is backward in {text!a}"
        if text[name.end() :].startswith("("):
            assert is_level(last, sentence[name.end()]), f"{name[0]!a} has lost its count"
    return len(found)


def shuffled_names():
    return chance.sample(list(NAMES), len(NAMES))


def empty_the_draft():
    layout = call("draft/get")["layout"]
    for kind in ["desk", "point"]:
        for item in layout[f"{kind}s"]:
            call(f"draft/remove_{kind}", seen=item)


# Desks, points and people all have those names, in different orders.
def check_every_sentence(tab):
    empty_the_draft()
    with as_newcomer("Gate\u202e12", "lead"):
        publish([(name, 0) for name in shuffled_names()], [(name, 0, 900) for name in shuffled_names()])
    layout = call("draft/get")["layout"]
    desks, points = ([it["id"] for it in layout[kind]] for kind in ["desks", "points"])
    for count, name in enumerate(shuffled_names(), 1):
        with as_newcomer(name):
            for point in points[:count]:
                report(desks[0], point, "hidden", 2)
    for desk in desks[1:]:
        for point in chance.sample(points, 6):
            report(desk, point, chance.choice(["seated", "standing"]), 2)
    for change in [{"mark_required": it} for it in desks] + [{"mark_critical": it} for it in points]:
        call("nights/update", revision=2, change=change)
    call("nights/update", revision=2, change={"tick": desks[0]})
    empty_the_draft()

    screens = {"/report": ".tried-by", "/night": ".fewest b", "/revisions": "td", "/draft": ".alert"}
    for screen, awaited in screens.items():
        tab.visit(screen, awaited)
        tab.run("() => document.querySelector('.pairs .link')?.click()")
        for width in [320, 390, 1280]:
            tab.resize(width, 800)
            assert sum(map(expect_names_in_order, sentences(tab, "main"))) >= len(NAMES)


# The admin has reported too, so a controller's own name comes before "others".
def check_a_controllers_line(tab):
    empty_the_draft()
    ids = publish([("Air", 0)], [("Hold", 0, 900), ("Apron", 90, 900)])
    report(ids["Air"], ids["Hold"], "seated", 3)
    with as_newcomer("محمد"):
        for point in ["Hold", "Apron"]:
            report(ids["Air"], ids[point], "seated", 3)
        tab.share_session()

    tab.visit("/report", ".tried-by")
    [line] = sentences(tab, ".tried-by")
    expect_parts(line, ["Tried by", "محمد", "(2)", "and others"])


with server(), open_tab() as tab:
    check_arabic_names(tab)
    check_every_sentence(tab)
    check_a_controllers_line(tab)
