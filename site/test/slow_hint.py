#!/usr/bin/env python3
# Times a hint on the crowded board. It's a script because a page test's clock stands still while
# the page works.
import re
import sys

sys.dont_write_bytecode = True
from chromium import open_tab

board = """
    f  ~  ~  Ev ~  ~  f  ~  Rv ~  f
    ~  Z> ~  ~  ~  ~  .  ~  ~  ~  ~
    ~  ~  ~  ~  L> ~  ~  ~  ~  .  f
    f  ~  .  ~  ~  =  =  Hv ~  ~  ~
    A> ~  ~  ~  ~  .  ~  ~  f  ~  L<
    ~  ~  f  Z^ ~  ~  ~  ~  .  ~  ~
    ~  A> ~  ~  ~  ~  H^ ~  ~  ~  f
    f  ~  ~  f  E^ ~  f  ~  f  R^ ~
"""
grounds = {".": [], "~": ["Shallow water"], "=": ["Deep water"], "f": ["Shallow water", "Fish"]}
species = {"E": "Elephant", "R": "Rhino", "Z": "Zebra", "L": "Lion", "H": "Hyena", "A": "Gazelle"}
facings = {"^": "north", ">": "east", "v": "south", "<": "west"}

ask_for_hint = """(async () => {
    const began = performance.now();
    const line = () => document.querySelector(".notice").textContent;
    let frames = 0;
    document.querySelector(".controls button:last-child").click();
    do await new Promise(requestAnimationFrame), frames++;
    while (line() === "Looking for a way…" && performance.now() - began < 30000);
    return [line(), (performance.now() - began) / 1000, frames];
})()"""


def use(tab, tool, square):
    tab.click(f".tools [aria-label='{tool}']")
    tab.click(square)


with open_tab() as tab:
    tab.visit()
    tab.click(".own button:first-child")
    for place, word in enumerate(board.split()):
        square = f"#square-{'ABCDEFGHIJK'[place % 11]}{place // 11 + 1}"
        for tool in grounds[word] if word in grounds else [species[word[0]]]:
            use(tab, tool, square)
        while word not in grounds and not tab.boxes(f"{square}[aria-label$={facings[word[1]]}]"):
            use(tab, "Turn", square)

    tab.click(".controls .primary")
    tab.wait_for(".intro")
    hint, seconds, frames = tab.evaluate(ask_for_hint)

print(f"{seconds:.1f} seconds, {frames} frames: {hint}")
finished = r"There's no way to peace within 4 weeks from here\."
stopped = r"There's no way to peace within (1 week|[23] weeks) from here\. Looking further would take too long\."
if not re.fullmatch(f"{finished}|{stopped}", hint) or seconds > 12 or frames < seconds:
    sys.exit("The hint has to come in about ten seconds, while the page goes on drawing.")
