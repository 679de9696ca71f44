#!/usr/bin/env python3
"""Looks at the page's pixels with the colors forced to black on white, and to white on black."""
import sys

sys.dont_write_bytecode = True
from tools.chromium import open_tab

# WCAG's least contrasts.
FOR_SHAPES, FOR_WORDS = 3, 4.5

faults = []


def expect(is_so, fault):
    if not is_so:
        faults.append(f"{scheme}: {fault}")


def contrast(one, other):
    return (max(one, other) + 0.05) / (min(one, other) + 0.05)


def count_changes(before, after):
    """How many pixels are plainly different."""
    pairs = (pair for rows in zip(before, after) for pair in zip(*rows))
    return sum(contrast(*pair) >= FOR_SHAPES for pair in pairs)


def picture_without(tab, box, selector):
    set_to = f"for (const it of document.querySelectorAll({selector!r})) it.style.visibility = "
    tab.run(set_to + "'hidden'")
    picture = tab.picture(box)
    tab.run(set_to + "''")
    return picture


def check_gauge(tab, gauge, level):
    rows = tab.picture(tab.box(gauge), margin=3)
    shown = [[contrast(pixel, rows[0][0]) >= FOR_SHAPES for pixel in row[3:-3]] for row in rows]
    middle = shown[len(shown) // 2]
    expect(abs(sum(middle) / len(middle) - level) < 0.03, f"{gauge} isn't seen to be {level:.0%} full")
    expect(any(sum(row) > 0.9 * len(row) for row in shown), f"{gauge} has no outline")


def check_path(tab, paper, is_inked=True):
    """Its pencil and its ink each stand out from the sheet, and the ink from the pencil."""
    box = tab.box(paper)
    blank = picture_without(tab, box, f"{paper} :is(.pencil, .ink)")
    pencil = picture_without(tab, box, f"{paper} .ink")
    least = min(box["width"], box["height"]) / 2
    expect(count_changes(blank, pencil) > least, f"the pencil on {paper} is faint")
    if is_inked:
        ink = picture_without(tab, box, f"{paper} .pencil")
        expect(count_changes(blank, ink) > least, f"the ink on {paper} is faint")
        expect(count_changes(pencil, tab.picture(box)) > least, f"the ink on {paper} is like pencil")


def check_words(rows, words):
    pixels = [pixel for row in rows for pixel in row]
    expect(contrast(min(pixels), max(pixels)) >= FOR_WORDS, f"{words!r} can't be read")


def check_picked(tab, control, attribute):
    """More than a thin edge of it changes if it's unpicked."""
    box = tab.box(control)
    picked = tab.picture(box)
    tab.run(f"window.picked = document.querySelector({control!r})")
    tab.run(f"picked.setAttribute({attribute!r}, false)")
    changes = count_changes(picked, tab.picture(box))
    tab.run(f"picked.setAttribute({attribute!r}, true)")
    expect(changes > box["width"] * box["height"] / 4, f"{control} doesn't look picked")


def labeled(label):
    return f'[aria-label="{label}"]'


for scheme in ["light", "dark"]:
    with open_tab(scheme) as tab:
        check_gauge(tab, ".gauge.spring", 5700 / 6000)
        check_gauge(tab, ".gauge.oil", 11000 / 12000)
        check_path(tab, ".tracing .paper")
        tab.click(labeled("Dozy"))
        check_gauge(tab, labeled("Dozy's spring"), 0)
        check_gauge(tab, labeled("Dozy's oil"), 0)

        tab.click("[role=tab]:nth-child(2)")
        swivel = labeled("Swivel: Tock's 90° turns")
        tab.click(swivel)
        check_words(tab.picture(tab.box(f"{swivel}[aria-pressed=true]"), margin=-6), "90° turns")
        check_picked(tab, swivel, "aria-pressed")

sys.exit("\n".join(faults) or None)
