#!/usr/bin/env python3
"""Looks at the page's pixels with the colors forced to black on white, and to white on black."""
import sys

sys.dont_write_bytecode = True
from tools.chromium import open_tab

# WCAG's least contrasts.
FOR_SHAPES, FOR_WORDS = 3, 4.5

faults = []


def expect(is_so, fault):
    if not is_so:
        faults.append(f"{scheme}: {fault}")


def contrast(one, other):
    return (max(one, other) + 0.05) / (min(one, other) + 0.05)


def count_changes(before, after):
    """How many pixels are plainly different."""
    pairs = (pair for rows in zip(before, after) for pair in zip(*rows))
    return sum(contrast(*pair) >= FOR_SHAPES for pair in pairs)


def picture_without(tab, box, selector):
    set_to = f"for (const it of document.querySelectorAll({selector!r})) it.style.visibility = "
    tab.run(set_to + "'hidden'")
    picture = tab.picture(box)
    tab.run(set_to + "''")
    return picture


def check_gauge(tab, gauge, level):
    rows = tab.picture(tab.box(gauge), margin=3)
    shown = [[contrast(pixel, rows[0][0]) >= FOR_SHAPES for pixel in row[3:-3]] for row in rows]
    middle = shown[len(shown) // 2]
    expect(abs(sum(middle) / len(middle) - level) < 0.03, f"{gauge} isn't seen to be {level:.0%} full")
    expect(any(sum(row) > 0.9 * len(row) for row in shown), f"{gauge} has no outline")


def check_path(tab, paper, is_inked=True):
    """Its pencil and its ink each stand out from the sheet, and the ink from the pencil."""
    box = tab.box(paper)
    blank = picture_without(tab, box, f"{paper} :is(.pencil, .ink)")
    pencil = picture_without(tab, box, f"{paper} .ink")
    least = min(box["width"], box["height"]) / 2
    expect(count_changes(blank, pencil) > least, f"the pencil on {paper} is faint")
    if is_inked:
        ink = picture_without(tab, box, f"{paper} .pencil")
        expect(count_changes(blank, ink) > least, f"the ink on {paper} is faint")
        expect(count_changes(pencil, tab.picture(box)) > least, f"the ink on {paper} is like pencil")


def check_words(rows, words):
    pixels = [pixel for row in rows for pixel in row]
    expect(contrast(min(pixels), max(pixels)) >= FOR_WORDS, f"{words!r} can't be read")


def check_picked(tab, control, attribute):
    """More than a thin edge of it changes if it's unpicked."""
    box = tab.box(control)
    picked = tab.picture(box)
    tab.run(f"window.picked = document.querySelector({control!r})")
    tab.run(f"picked.setAttribute({attribute!r}, false)")
    changes = count_changes(picked, tab.picture(box))
    tab.run(f"picked.setAttribute({attribute!r}, true)")
    expect(changes > box["width"] * box["height"] / 4, f"{control} doesn't look picked")


# The box of each piece of text, unless it's on a control that's out of use or is out of sight.
WORDS = """(() => {
  const texts = document.createTreeWalker(document.body, NodeFilter.SHOW_TEXT), found = []
  for (let text; (text = texts.nextNode()); ) {
    const range = new Range(), owner = text.parentElement
    range.selectNode(text)
    const box = range.getClientRects()[0]
    if (!box || !/\\w/.test(text.data) || owner.closest(":disabled, .glass-back")) continue
    const top = document.elementFromPoint(box.x + box.width / 2, box.y + box.height / 2)
    if (top == (owner.closest("button") ?? owner) || (top && top == owner.ownerSVGElement))
      found.push([text.data, ...[box.left, box.top, box.right, box.bottom].map(Math.round)])
  }
  return found
})()"""


def each(tab, selector):
    """Gives a selector for each match in turn."""
    for at in range(tab.run(f"(window.matches = document.querySelectorAll({selector!r})).length")):
        name = tab.run(f"matches[{at}].closest('[aria-label]').ariaLabel")
        tab.run(f"matches[{at}].dataset.of = {name!r}")
        yield f'[data-of="{name}"]'
        tab.run(f"delete matches[{at}].dataset.of")


def check_room(tab, shapes):
    """All its words can be read, all that's picked looks so, and its paths and shapes stand out."""
    screen = tab.picture({"x": 0, "y": 0, "width": 1440, "height": 1100})
    texts = tab.run(WORDS)
    expect(len(texts) > 40, "too few words were found")
    for words, left, top, right, bottom in texts:
        check_words([row[left:right] for row in screen[top + 2 : bottom - 2]], words)
    for attribute in ["aria-pressed", "aria-current", "aria-selected"]:
        for control in each(tab, f"[{attribute}=true]"):
            check_picked(tab, control, attribute)
    for paper in each(tab, ".paper"):
        check_path(tab, paper, is_inked=paper != '[data-of="A sketch"]')
    for shape in shapes:
        box = tab.box(shape)
        changes = count_changes(picture_without(tab, box, shape), tab.picture(box))
        expect(changes >= max(box["width"], box["height"]), f"{shape} is faint")


def labeled(label):
    return f'[aria-label="{label}"]'


for scheme in ["light", "dark"]:
    with open_tab(scheme) as tab:
        check_gauge(tab, ".gauge.spring", 5700 / 6000)
        check_gauge(tab, ".gauge.oil", 11000 / 12000)
        tab.click(labeled("Music box"))
        marks = [f'[data-tick="308"] .mark.job-{job}' for job in ["step", "turn", "blink"]]
        check_room(tab, [*marks, ".playhead", ".star:not(.foretold)", ".star.foretold"])
        tab.click(labeled("Dozy"))
        check_gauge(tab, labeled("Dozy's spring"), 0)
        check_gauge(tab, labeled("Dozy's oil"), 0)

        tab.click("[role=tab]:nth-child(2)")
        swivel = labeled("Swivel: Tock's 90° turns")
        tab.click(swivel)
        check_words(tab.picture(tab.box(f"{swivel}[aria-pressed=true]"), margin=-6), "90° turns")
        tab.click(labeled("Step: Tock's step wheel"))
        tab.run("aim = document.querySelector('#aim-figure'), aim.value = 'square'")
        tab.run("aim.dispatchEvent(new Event('change', { bubbles: true }))")
        tab.wait_for(".aim [aria-current=true]")
        tab.run("document.querySelector('.aim [aria-current=true]').scrollIntoView({ block: 'nearest' })")
        wheels = [".offer [aria-pressed=true] > svg", ".offer .chip:has(.cross) > svg > path"]
        check_room(tab, [*wheels, ".cross svg", ".chance[aria-pressed=true] svg", ".legend svg"])

        tab.click("[role=tab]:nth-child(3)")
        check_room(tab, [".mount > svg:not(.paper)"])

sys.exit("\n".join(faults) or None)
