#!/usr/bin/env python3
# Looks at the page's pixels with forced colors on, as in Windows's contrast themes.
# It's a script because a page test can't turn those on.
import collections
import sys

sys.dont_write_bytecode = True
from chromium import open_tab, twin_pools_link

faults = []


def luminance(color):
    red, green, blue = (part / 3294.6 if part <= 10 else ((part / 255 + 0.055) / 1.055) ** 2.4 for part in color)
    return 0.2126 * red + 0.7152 * green + 0.0722 * blue


def contrast(one, other):
    """The ratio that WCAG uses. It asks for 3 in a symbol, and 4.5 in text."""
    darker, lighter = sorted([luminance(one), luminance(other)])
    return (lighter + 0.05) / (darker + 0.05)


def solid_stars(tab, selector):
    """For each row of three stars, how many have a middle that stands out from what's behind them."""
    counts = []
    for box in tab.boxes(f"{selector} .stars"):
        picture = tab.picture(box)
        row = picture[len(picture) * 11 // 20]
        counts.append(sum(contrast(row[len(row) * sixths // 6], picture[0][0]) >= 3 for sixths in [1, 3, 5]))

    return counts


def expect(what, seen, right):
    if seen != right:
        faults.append(f"{what}: {seen}, and not {right}")


def check_one_star(tab, theme):
    tab.dry("C3 J5 I2 F4")
    expect(f"{theme}, the win's stars", solid_stars(tab, ".victory"), [1])
    expect(f"{theme}, the buttons' stars", solid_stars(tab, "nav"), [1] + [0] * 11)
    tab.visit(twin_pools_link)
    tab.wait_for(".own button:last-child[aria-current=true]")
    expect(f"{theme}, oasis 1's stars from elsewhere", solid_stars(tab, "nav button:first-child"), [1])
    tab.click(".own button:last-child")
    tab.wait_for(".list li")
    expect(f"{theme}, the row's stars", solid_stars(tab, ".list"), [0])


# The boxes of a button's words and icons.
marks_of = """button => [button, ...button.querySelectorAll("*")].flatMap(it => [...it.childNodes]).flatMap(node => {
    const range = new Range();
    range.selectNode(node);
    const is_mark = node.nodeName === "#text" ? node.data.trim() : node.nodeName === "svg" && !node.parentNode.closest(".stars");
    return is_mark ? [[button.ariaLabel ?? button.textContent, range.getBoundingClientRect().toJSON()]] : [];
})"""


def legibility(picture):
    colors = collections.Counter(color for row in picture for color in row)
    [(background, _)] = colors.most_common(1)
    return max(contrast(color, background) for color in colors)


def check_screen(tab, what, within=".page"):
    """Each row shows the stars that it has earned, and each button that can be pressed can be read."""
    earned = tab.map(f"{within} .stars", "it => it.querySelectorAll('.earned').length")
    expect(f"{what}, the stars", solid_stars(tab, within), earned)
    marks = [mark for marks in tab.map(f"{within} button:enabled", marks_of) for mark in marks]
    expect(f"{what}, the faint buttons", [name for name, box in marks if legibility(tab.picture(box)) < 4.5], [])


def check_every_screen(tab, theme):
    """Goes on from one star on oasis 1, with My oases open, and meets each number of stars everywhere."""
    check_screen(tab, f"{theme}, a row with no result", within="dialog")
    for stars, way in [(1, "G4 F4 E4 D4 E5"), (2, "F4 E4 E5"), (3, "E4 E5")]:
        tab.click("dialog footer button")
        tab.click(".controls button:nth-child(3)")
        tab.dry(way)
        expect(f"{theme}, the stars of {way}", solid_stars(tab, ".victory"), [stars])
        tab.click(".own button:last-child")
        check_screen(tab, f"{theme}, the row after {way}", within="dialog")

    tab.click("dialog footer button")
    check_screen(tab, f"{theme}, an oasis of one's own")
    for number, way in [(2, "J5 D5 D4"), (3, "C2 E4"), (4, "")]:
        tab.click(f"nav button:nth-child({number})")
        tab.dry(way)
        tab.hover("nav [aria-current=true]")
        check_screen(tab, f"{theme}, oasis {number}", within="nav")

    tab.click(".own button:first-child")
    tab.hover("h1")
    check_screen(tab, f"{theme}, the maker")


for scheme in ["light", "dark"]:
    with open_tab() as tab:
        tab.set_media({"forced-colors": "active", "prefers-color-scheme": scheme, "prefers-reduced-motion": "reduce"})
        tab.visit()
        check_one_star(tab, scheme)
        check_every_screen(tab, scheme)

sys.exit("\n".join(faults) or None)
