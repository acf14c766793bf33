#!/usr/bin/env python3
# Opens the built site with wiped_canvases.js added, and reports what that finds.
# It's a script because a page test can't reach into a canvas to wipe it.
import pathlib
import sys

sys.dont_write_bytecode = True
from chromium import open_tab

with open_tab() as tab:
    # With less motion the picture stands still, so that two frames can be compared exactly.
    tab.set_media({"prefers-reduced-motion": "reduce"})
    tab.run_before_each_page(pathlib.Path(__file__).with_suffix(".js").read_text())
    tab.visit()
    report = tab.evaluate("checkRepainting()")

if report != "passed":
    sys.exit(report)
