#!/usr/bin/env python3
# Looks at the page's pixels with forced colors on, as in Windows's contrast themes.
# It's a script because a page test can't turn those on.
import sys

sys.dont_write_bytecode = True
from chromium import open_tab

# Its way is E4 E5.
twin_pools = (
    "/#oasis=mDSPzgAAAAAAAAAAAAAAAAAAAAAAAAAAAAAAAAAAAAAAAAAAAAAUBQMDAwMAAAAAAAADBA"
    "MDBRoAAAAAAAAAAAAAAAAAAAAAAAAAAAAAAAAAAAAAAAAAAAAAAAAlMP9Ud2luIFBvb2xz"
)
faults = []


def luminance(color):
    red, green, blue = (part / 3294.6 if part <= 10 else ((part / 255 + 0.055) / 1.055) ** 2.4 for part in color)
    return 0.2126 * red + 0.7152 * green + 0.0722 * blue


def contrast(one, other):
    """The ratio that WCAG uses. It asks for 3 in a symbol, and 4.5 in text."""
    darker, lighter = sorted([luminance(one), luminance(other)])
    return (lighter + 0.05) / (darker + 0.05)


def solid_stars(tab, selector):
    """For each row of three stars, how many have a middle that stands out from what's behind them."""
    counts = []
    for box in tab.boxes(f"{selector} .stars"):
        picture = tab.picture(box)
        row = picture[len(picture) * 11 // 20]
        counts.append(sum(contrast(row[len(row) * sixths // 6], picture[0][0]) >= 3 for sixths in [1, 3, 5]))

    return counts


def expect(what, seen, right):
    if seen != right:
        faults.append(f"{what}: {seen}, and not {right}")


def check_one_star(tab, theme):
    tab.dry("C3 J5 I2 F4")
    expect(f"{theme}, the win's stars", solid_stars(tab, ".victory"), [1])
    expect(f"{theme}, the buttons' stars", solid_stars(tab, "nav"), [1] + [0] * 11)
    tab.visit(twin_pools)
    tab.wait_for(".own button:last-child[aria-current=true]")
    expect(f"{theme}, oasis 1's stars from elsewhere", solid_stars(tab, "nav button:first-child"), [1])
    tab.click(".own button:last-child")
    tab.wait_for(".list li")
    expect(f"{theme}, the row's stars", solid_stars(tab, ".list"), [0])


for scheme in ["light", "dark"]:
    with open_tab() as tab:
        tab.set_media({"forced-colors": "active", "prefers-color-scheme": scheme, "prefers-reduced-motion": "reduce"})
        tab.visit()
        check_one_star(tab, scheme)

sys.exit("\n".join(faults) or None)
