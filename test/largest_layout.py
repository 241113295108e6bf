#!/usr/bin/env python3
# Reports on every view of the largest layout through the built server, and reads back its figures.
import json
import os
import subprocess
import time
import urllib.request
from concurrent.futures import ThreadPoolExecutor

URL = os.environ["URL"].rstrip("/")
EMAIL, PASSWORD = "admin@example.com", "a-long-password"
browser = urllib.request.build_opener(
    urllib.request.HTTPCookieProcessor(), urllib.request.ProxyHandler({})
)


def call(name, **arguments):
    headers = {"content-type": "application/json", "origin": URL}
    request = urllib.request.Request(f"{URL}/_calls/{name}", json.dumps(arguments).encode(), headers)
    with browser.open(request, timeout=30) as reply:
        return json.load(reply)


def wait_until_ready():
    for _ in range(300):
        try:
            return browser.open(f"{URL}/healthz").close()
        except OSError:
            time.sleep(0.1)
    raise TimeoutError("the server didn't start")


def publish_largest_layout():
    for n in range(26):
        call("draft/add_desk", details={"name": f"Desk {n}", "bearing": n * 13, "row": "window"})
    for n in range(99):
        call("draft/add_point", details={"name": f"Point {n}", "bearing": n * 3, "distance": 900})
    proposal = call("draft/get")
    call("draft/publish", seen=proposal, summary="")
    return proposal["layout"]


# Desk 3 sees the first 50 points, desk 25 the next 40, and each other desk just the first.
def report_from(layout, position):
    visible = {3: range(50), 25: range(50, 90)}.get(position, range(1))
    for n, point in enumerate(layout["points"]):
        line = {"revision": 1, "desk_id": layout["desks"][position]["id"], "point_id": point["id"]}
        call("reports/set_sight", line=line, sight="seated" if n in visible else "hidden")


settings = {**os.environ, "ADMIN_EMAIL": EMAIL, "ADMIN_PASSWORD": PASSWORD}
with open("server.log", "w") as log:
    server = subprocess.Popen([os.environ["PROGRAM"]], env=settings, stdout=log, stderr=log)
try:
    wait_until_ready()
    call("account/sign_in", email=EMAIL, password=PASSWORD)
    layout = publish_largest_layout()
    with ThreadPoolExecutor(4) as pool:
        list(pool.map(lambda position: report_from(layout, position), range(26)))

    [entry] = call("revisions/history")
    assert entry["figures"]["tested"] == 26 * 99 and entry["figures"]["covered"] == 90, entry
    assert entry["best_pair"] == {"name": "Desk 3 and Desk 25", "covered": 90}, entry
finally:
    server.terminate()
    server.wait()
