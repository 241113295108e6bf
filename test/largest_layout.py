#!/usr/bin/env python3
# Reports on every view of the largest layout through the built server, and reads back its figures.
from concurrent.futures import ThreadPoolExecutor

from served import call, publish, report, server


# Desk 3 sees the first 50 points, desk 25 the next 40, and each other desk just the first.
def report_from(ids, position):
    visible = {3: range(50), 25: range(50, 90)}.get(position, range(1))
    for n in range(99):
        report(ids[f"Desk {position}"], ids[f"Point {n}"], "seated" if n in visible else "hidden")


with server():
    ids = publish(
        [(f"Desk {n}", n * 13) for n in range(26)], [(f"Point {n}", n * 3, 900) for n in range(99)]
    )
    with ThreadPoolExecutor(4) as pool:
        list(pool.map(lambda position: report_from(ids, position), range(26)))

    [entry] = call("revisions/history")
    assert entry["figures"]["tested"] == 26 * 99 and entry["figures"]["covered"] == 90, entry
    assert entry["best_pair"] == {"names": ["Desk 3", "Desk 25"], "covered": 90}, entry

    tried = [[(it["name"], it["points"]) for it in desk["named"]] for desk in call("testers/by_desk")]
    assert tried == [[("Admin", 99)]] * 26, tried
