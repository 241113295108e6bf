# Drives Chromium by its DevTools protocol, for what a scene can't read: pixels and computed styles.
import contextlib
import json
import os
import shutil
import subprocess
import time

from served import URL, cookies

NAMES = ["chromium", "chromium-browser", "chrome-headless-shell", "google-chrome"]


class Tab:
    def __init__(self, process):
        self.process, self.unread, self.last_id, self.session = process, b"", 0, {}
        target = self.send("Target.createTarget", url="about:blank")
        self.session = self.send("Target.attachToTarget", **target, flatten=True)
        self.share_session()
        self.resize(1280, 1200)

    # Signs the tab in as whoever the script is calling as.
    def share_session(self):
        for cookie in cookies:
            self.send("Network.setCookie", name=cookie.name, value=cookie.value, url=URL)

    def send(self, method, **params):
        self.last_id += 1
        message = {"id": self.last_id, "method": method, "params": params, **self.session}
        self.process.stdin.write(json.dumps(message).encode() + b"\0")
        self.process.stdin.flush()
        while True:
            while b"\0" not in self.unread:
                more = self.process.stdout.read1()
                assert more, "Chromium has stopped, and chromium.log may say why"
                self.unread += more
            text, self.unread = self.unread.split(b"\0", 1)
            reply = json.loads(text)
            if reply.get("id") == self.last_id:
                assert "error" not in reply, reply
                return reply["result"]

    # Calls a JavaScript function in the page.
    def run(self, function, *arguments):
        expression = f"({function})(...{json.dumps(arguments)})"
        reply = self.send(
            "Runtime.evaluate", expression=expression, awaitPromise=True, returnByValue=True
        )
        assert "exceptionDetails" not in reply, reply
        return reply["result"].get("value")

    # Waits until the screen shows something that matches `selector`, and has stopped fading in.
    def visit(self, path, selector):
        self.send("Page.navigate", url=URL + path)
        is_ready = """selector => !!document.querySelector(selector)
          && document.getAnimations().every(it => it.playState != 'running')"""
        for _ in range(600):
            if self.run(is_ready, selector):
                return
            time.sleep(0.1)
        raise TimeoutError(f"{path} doesn't show {selector}")

    def resize(self, width, height):
        window = {"width": width, "height": height, "deviceScaleFactor": 2, "mobile": False}
        self.send("Emulation.setDeviceMetricsOverride", **window)

    def set_color_scheme(self, scheme):
        features = [{"name": "prefers-color-scheme", "value": scheme}]
        self.send("Emulation.setEmulatedMedia", features=features)

    # Returns the red, green and blue of each pixel in the box of the one element that matches.
    def pixels(self, selector):
        [box] = self.run(
            """selector => [...document.querySelectorAll(selector)].map(it => {
              const { x, y, width, height } = it.getBoundingClientRect()
              return { x: x + scrollX, y: y + scrollY, width, height, scale: 1 }
            })""",
            selector,
        )
        values = self.run(
            """async png => {
              const bytes = Uint8Array.from(atob(png), it => it.charCodeAt(0))
              const picture = await createImageBitmap(new Blob([bytes]))
              const canvas = new OffscreenCanvas(picture.width, picture.height).getContext('2d')
              canvas.drawImage(picture, 0, 0)
              return canvas.getImageData(0, 0, picture.width, picture.height).data.join()
            }""",
            self.send("Page.captureScreenshot", clip=box)["data"],
        )
        values = [int(value) for value in values.split(",")]
        return list(zip(values[0::4], values[1::4], values[2::4]))


# The tab is signed in as the admin. Chromium is looked for and sandboxed as `stet test` does it.
@contextlib.contextmanager
def open_tab():
    named = [os.environ.get("CHROME"), os.environ.get("CHROME_PATH"), *map(shutil.which, NAMES)]
    assert any(named), "this needs Chromium, on PATH or in CHROME_PATH"
    command = [next(filter(None, named)), "--headless", "--remote-debugging-pipe"]
    command += [f"--user-data-dir={os.path.abspath('profile')}", "--no-proxy-server"]
    command += ["--disable-background-networking", "--disable-lcd-text", "--force-color-profile=srgb"]
    if os.environ.get("STET_NO_BROWSER_SANDBOX"):
        command.append("--no-sandbox")

    # Chromium reads messages from descriptor 3, and answers on 4.
    shell = ["sh", "-c", 'exec "$@" 3<&0 4>&1 </dev/null >chromium.log 2>&1', "sh"]
    process = subprocess.Popen(shell + command, stdin=subprocess.PIPE, stdout=subprocess.PIPE)
    try:
        yield Tab(process)
    finally:
        process.terminate()
        process.wait()
