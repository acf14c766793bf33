#!/usr/bin/env python3
# Shares an oasis in a browser that refuses to copy. It's a script because a page test's never does.
import sys

sys.dont_write_bytecode = True
from chromium import open_tab, twin_pools_link

refuse_to_copy = """
    Clipboard.prototype.write = Clipboard.prototype.writeText = async () => {
        throw new DOMException("Write permission denied.", "NotAllowedError");
    }
"""

with open_tab() as tab:
    tab.visit(twin_pools_link)
    tab.evaluate(refuse_to_copy)
    tab.click(".own button:last-child")
    tab.click("[aria-label='Share Twin Pools']")
    tab.wait_for("dialog textarea")
    shown = tab.map("dialog textarea, dialog[aria-label=Share] [role=status]", "it => it.value ?? it.textContent")

if shown != [tab.address + twin_pools_link, "This browser wouldn't copy the link, so copy it from here."]:
    sys.exit(f"The dialog shows {shown}.")
