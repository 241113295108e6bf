# Runs the built server for the scripts in this folder, and calls it as its admin.
import contextlib
import http.cookiejar
import json
import os
import re
import subprocess
import time
import urllib.request

URL = os.environ["URL"].rstrip("/")
EMAIL, PASSWORD = "admin@example.com", "a-long-password"
cookies = http.cookiejar.CookieJar()
client = urllib.request.build_opener(
    urllib.request.HTTPCookieProcessor(cookies), urllib.request.ProxyHandler({})
)


def call(name, /, **arguments):
    headers = {"content-type": "application/json", "origin": URL}
    request = urllib.request.Request(f"{URL}/_calls/{name}", json.dumps(arguments).encode(), headers)
    with client.open(request, timeout=30) as reply:
        return json.load(reply)


def wait_until_ready():
    for _ in range(300):
        try:
            return client.open(f"{URL}/healthz").close()
        except OSError:
            time.sleep(0.1)
    raise TimeoutError("the server didn't start")


@contextlib.contextmanager
def server():
    settings = {**os.environ, "ADMIN_EMAIL": EMAIL, "ADMIN_PASSWORD": PASSWORD, "SMTP": "log"}
    with open("server.log", "w") as log:
        process = subprocess.Popen([os.environ["PROGRAM"]], env=settings, stdout=log, stderr=log)
    try:
        wait_until_ready()
        call("account/sign_in", email=EMAIL, password=PASSWORD)
        yield
    finally:
        process.terminate()
        process.wait()


def mailed_codes():
    with open("server.log") as log:
        return re.findall(r"/reset#([\w.-]+)", log.read())


# Invites someone, and makes the calls inside it as them.
@contextlib.contextmanager
def as_newcomer(name, role="controller"):
    sent = len(mailed_codes())
    email = f"newcomer{sent}@example.com"
    call("people/invite", name=name, email=email, role=role)
    for _ in range(300):
        if len(mailed_codes()) > sent:
            break
        time.sleep(0.1)
    admins_cookies = list(cookies)
    cookies.clear()
    call("reset/set_password", code=mailed_codes()[sent], password=PASSWORD)
    call("account/sign_in", email=email, password=PASSWORD)
    yield
    for cookie in admins_cookies:
        cookies.set_cookie(cookie)


# A desk is a name and a bearing, and a point has a distance too. Returns each one's id by its name.
def publish(desks, points):
    for name, bearing in desks:
        call("draft/add_desk", details={"name": name, "bearing": bearing, "row": "window"})
    for name, bearing, distance in points:
        call("draft/add_point", details={"name": name, "bearing": bearing, "distance": distance})
    proposal = call("draft/get")
    call("draft/publish", seen=proposal, summary="")
    layout = proposal["layout"]
    return {it["details"]["name"]: it["id"] for it in layout["desks"] + layout["points"]}


def report(desk_id, point_id, sight, revision=1):
    line = {"revision": revision, "desk_id": desk_id, "point_id": point_id}
    call("reports/set_sight", line=line, sight=sight)
