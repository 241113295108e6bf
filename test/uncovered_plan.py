#!/usr/bin/env python3
# While a plan is shown whole, nothing may cover a marker. This asks Chromium what's on top at the
# places where any layout could put one, on each screen that has a plan, as the page is scrolled.
from chromium import open_tab
from served import publish, server

# It's proved that a marker's middle is within 270 units of the cab's, and its outline adds 17.
# A plan that has been scrolled partly under the app's bars, or out of the window, isn't whole.
COVERS = """() => {
  const sheet = new CSSStyleSheet()
  sheet.replaceSync('main * { pointer-events: auto !important }')
  document.adoptedStyleSheets = [sheet]

  const plan = document.querySelector('figure svg'), covers = new Set()
  const box = selector => document.querySelector(selector).getBoundingClientRect()
  const top = box('.shell > header').bottom
  const bottom = box('nav').top > top ? box('nav').top : innerHeight
  const ring = (radius, count) => Array.from({ length: count }, (_, n) => {
    const angle = 2 * Math.PI * n / count
    return new DOMPoint(radius * Math.sin(angle), radius * Math.cos(angle))
  })
  const spots = [...ring(287, 90), ...[0, 50, 100, 150, 200, 250].flatMap(it => ring(it, 1 + it / 10))]

  let looks = 0
  for (const block of ['start', 'center', 'end']) {
    for (const target of [plan, document.querySelector('main')]) {
      target.scrollIntoView({ block })
      if (box('figure svg').top < top || box('figure svg').bottom > bottom) continue
      looks += 1
      const to_window = plan.getScreenCTM()
      for (const { x, y } of spots.map(spot => spot.matrixTransform(to_window))) {
        const found = document.elementFromPoint(x, y)
        if (!plan.contains(found)) covers.add(found.closest('[class]').getAttribute('class'))
      }
    }
  }
  return looks ? [...covers] : ['the plan is never whole']
}"""

WIDTHS = [320, 340, 360, 390, 412, 480, 640, 768, 900, 992, 1024, 1120, 1280, 1920]

with server():
    # The lists are long enough to scroll beside the plan, and revision 1 has been replaced.
    air = publish([("Air", 0)], [(f"Point {n}", n * 10, 2000) for n in range(36)])["Air"]
    publish([], [])
    covered = {}
    with open_tab() as tab:
        for screen in ["/night", "/night?revision=1", "/draft", f"/report/2/{air}", f"/report/1/{air}"]:
            tab.visit(screen, ".plan-point")
            for width in WIDTHS:
                tab.resize(width, 1100)
                for cover in tab.run(COVERS):
                    covered.setdefault((screen, cover), []).append(width)

assert not covered, covered
