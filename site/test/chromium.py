# Drives the built site in Chromium, for the scripts that need what a page test can't give.
import contextlib
import functools
import http.server
import json
import os
import shutil
import subprocess
import sys
import tempfile
import threading
import time

# Its way is E4 E5.
twin_pools_link = (
    "/#oasis=mDSPzgAAAAAAAAAAAAAAAAAAAAAAAAAAAAAAAAAAAAAAAAAAAAAUBQMDAwMAAAAAAAADBA"
    "MDBRoAAAAAAAAAAAAAAAAAAAAAAAAAAAAAAAAAAAAAAAAAAAAAAAAlMP9Ud2luIFBvb2xz"
)


class QuietHandler(http.server.SimpleHTTPRequestHandler):
    def log_message(self, *_):
        pass


class Tab:
    def __init__(self, browser, address):
        self.browser, self.address, self.session, self.calls, self.unread = browser, address, None, 0, b""
        context = self.call("Target.createBrowserContext")
        target = self.call("Target.createTarget", url="about:blank", **context)
        self.session = self.call("Target.attachToTarget", flatten=True, **target)["sessionId"]
        self.call("Emulation.setDeviceMetricsOverride", width=1280, height=800, deviceScaleFactor=1, mobile=False)

    def call(self, method, **params):
        self.calls += 1
        session = {"sessionId": self.session} if self.session else {}
        self.browser.stdin.write(json.dumps({"id": self.calls, "method": method, "params": params, **session}).encode() + b"\0")
        while True:
            while b"\0" not in self.unread:
                self.unread += self.browser.stdout.read(1 << 20) or sys.exit("Chromium has stopped.")
            message, self.unread = self.unread.split(b"\0", 1)
            reply = json.loads(message)
            if reply.get("id") == self.calls:
                return reply["result"] if "result" in reply else sys.exit(f"{method}: {reply}")

    def evaluate(self, code):
        reply = self.call("Runtime.evaluate", expression=code, returnByValue=True, awaitPromise=True)
        return sys.exit(f"{code}: {reply}") if "exceptionDetails" in reply else reply["result"].get("value")

    def wait_for(self, selector):
        deadline = time.monotonic() + 60
        while not self.evaluate(f"document.querySelector({json.dumps(selector)}) !== null"):
            if time.monotonic() > deadline:
                sys.exit(f"{selector} never showed.")
            time.sleep(0.05)

    def visit(self, path="/"):
        self.call("Page.navigate", url=self.address + path)
        self.wait_for(".board canvas")

    def run_before_each_page(self, code):
        self.call("Page.enable")
        self.call("Page.addScriptToEvaluateOnNewDocument", source=code)

    def set_media(self, features):
        self.call("Emulation.setEmulatedMedia", features=[{"name": name, "value": features[name]} for name in features])

    def map(self, selector, function):
        return self.evaluate(f"[...document.querySelectorAll({json.dumps(selector)})].map({function})")

    def click(self, selector):
        self.wait_for(selector)
        self.map(selector, "it => it.click()")

    def dry(self, names):
        for name in names.split():
            self.click(f"#square-{name}")
            self.wait_for(f"#square-{name}[aria-label*='dried mud']")

    def boxes(self, selector):
        return self.map(selector, "it => it.getBoundingClientRect().toJSON()")

    def hover(self, selector):
        [box] = self.boxes(selector)
        self.call("Input.dispatchMouseEvent", type="mouseMoved", x=box["x"] + 5, y=box["y"] + 5)

    def picture(self, box):
        """The colors that show in a box, by rows, at twice the size."""
        clip = {side: box[side] for side in ["x", "y", "width", "height"]}
        png = self.call("Page.captureScreenshot", clip={**clip, "scale": 2})["data"]
        pixels = self.evaluate(f"""(async () => {{
            const image = await createImageBitmap(new Blob([Uint8Array.from(atob("{png}"), it => it.charCodeAt())]));
            const pen = new OffscreenCanvas(image.width, image.height).getContext("2d");
            pen.drawImage(image, 0, 0);
            return Array.from({{ length: image.height }}, (_, y) => [...pen.getImageData(0, y, image.width, 1).data]);
        }})()""")
        return [[tuple(row[at:at + 3]) for at in range(0, len(row), 4)] for row in pixels]


@contextlib.contextmanager
def open_tab():
    chromium = next(filter(shutil.which, ["chromium", "chromium-browser", "google-chrome"]), None)
    if chromium is None:
        sys.exit("This needs Chromium on the PATH.")

    server = http.server.ThreadingHTTPServer(("127.0.0.1", 0), functools.partial(QuietHandler, directory=os.environ["SITE"]))
    threading.Thread(target=server.serve_forever, daemon=True).start()
    with tempfile.TemporaryDirectory(ignore_cleanup_errors=True) as profile:
        flags = ["--headless", "--disable-gpu", "--remote-debugging-pipe", f"--user-data-dir={profile}"]
        if os.environ.get("STET_NO_BROWSER_SANDBOX"):
            flags.append("--no-sandbox")

        # Chromium takes its orders on file 3, and answers on file 4.
        command = ["sh", "-c", 'exec "$@" 3<&0 4>&1 >/dev/null 2>&1', "sh", chromium, *flags]
        browser = subprocess.Popen(command, stdin=subprocess.PIPE, stdout=subprocess.PIPE, bufsize=0)
        try:
            yield Tab(browser, f"http://127.0.0.1:{server.server_port}")
        finally:
            browser.terminate()
            browser.wait()
            server.shutdown()
