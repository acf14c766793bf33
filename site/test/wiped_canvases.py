#!/usr/bin/env python3
# Opens the built site in Chromium with wiped_canvases.js added, and reports what that finds.
# It's a script because a page test can't reach into a canvas to wipe it.
import http.server
import os
import pathlib
import queue
import shutil
import subprocess
import sys
import tempfile
import threading
import urllib.parse

site = pathlib.Path(os.environ["SITE"])
check = pathlib.Path(__file__).with_suffix(".js").read_bytes()
page = (site / "index.html").read_bytes().replace(b"<title>", b'<script src="/check.js"></script><title>')
reports = queue.Queue()


class Handler(http.server.SimpleHTTPRequestHandler):
    def __init__(self, *arguments):
        super().__init__(*arguments, directory=site)

    def do_GET(self):
        if self.path == "/":
            self.reply("text/html", page)
        elif self.path == "/check.js":
            self.reply("text/javascript", check)
        elif self.path.startswith("/report?"):
            self.reply("text/plain", b"")
            reports.put(urllib.parse.unquote(self.path.removeprefix("/report?")))
        else:
            super().do_GET()

    def reply(self, kind, body):
        self.send_response(200)
        self.send_header("Content-Type", kind)
        self.end_headers()
        self.wfile.write(body)

    def log_message(self, *_):
        pass


server = http.server.ThreadingHTTPServer(("127.0.0.1", 0), Handler)
threading.Thread(target=server.serve_forever, daemon=True).start()

chromium = next(filter(shutil.which, ["chromium", "chromium-browser", "google-chrome"]), None)
if chromium is None:
    sys.exit("This needs Chromium on the PATH.")

with tempfile.TemporaryDirectory(ignore_cleanup_errors=True) as profile:
    # With less motion the picture stands still, so that two frames can be compared exactly.
    flags = ["--headless", "--disable-gpu", "--force-prefers-reduced-motion", f"--user-data-dir={profile}"]
    if os.environ.get("STET_NO_BROWSER_SANDBOX"):
        flags.append("--no-sandbox")

    browser = subprocess.Popen([chromium, *flags, f"http://127.0.0.1:{server.server_port}/"])
    try:
        report = reports.get(timeout=120)
    finally:
        browser.terminate()
        browser.wait()

if report != "passed":
    sys.exit(report)
