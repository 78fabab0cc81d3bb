#!/usr/bin/env python3
"""Measures the page with the browser's font made larger."""

from lib.chromium import run_tests
from lib.player import BOTH_TRIALS, FIND_ROUTINES, add_waits, marks

SCROLLS_SIDEWAYS = "() => document.documentElement.scrollWidth > document.documentElement.clientWidth"

TABS_ARE_WHOLE = """() => [...document.querySelectorAll("[role=tab], [role=tablist]")]
  .every(it => it.scrollWidth <= it.clientWidth)"""

# The steps that are beside each thread's two ends, as in "Basil's step 4 to Alba's step 5".
THREADS = """() => [...document.querySelectorAll(".cord")].map(cord =>
  [0, cord.getTotalLength()].map(along => {
    const { x, y } = cord.getPointAtLength(along).matrixTransform(cord.getScreenCTM())
    const step = [...document.querySelectorAll(".steps button")].find(button => {
      const box = button.getBoundingClientRect()
      return box.top < y && y < box.bottom && Math.min(Math.abs(x - box.left), Math.abs(x - box.right)) < 16
    })
    return step?.ariaLabel.split(" (")[0] ?? "nothing"
  }).join(" to "))"""

# Says what's wrong with the controls and the words, wherever they are.
MISFITS = """font => {
  const faults = [], box = it => it.getBoundingClientRect()
  const name = it => it.className && it.matches("div, section") ? `.${it.classList[0]}`
    : `${it.localName} "${it.textContent.replace(/\\d+/g, "#").slice(0, 24)}"`
  const isBetweenSides = (inner, outer) => outer.left - 1 <= inner.left && inner.right <= outer.right + 1
  const isInside = (inner, outer) =>
    isBetweenSides(inner, outer) && outer.top - 1 <= inner.top && inner.bottom <= outer.bottom + 1
  const overlap = (a, b) => Math.min(a.right, b.right) - Math.max(a.left, b.left) > 1
    && Math.min(a.bottom, b.bottom) - Math.max(a.top, b.top) > 1
  const panelOf = it => it.parentElement.closest(".verdict, .hint, .panel, .toast, dialog, .page")
  const all = selector => [...(document.querySelector("dialog[open]") ?? document).querySelectorAll(selector)]
    .filter(it => it.checkVisibility() && !it.closest(".sr-only"))
  const contents = it => {
    const range = new Range()
    range.selectNodeContents(it)
    return box(range)
  }

  const screen = { left: 0, right: document.documentElement.clientWidth }
  for (const it of document.querySelectorAll("dialog[open], .toast")) {
    if (!isBetweenSides(box(it), screen)) faults.push(`${name(it)} is off the screen`)
  }

  for (const it of all("h1, h2, h3, h4, p, li, dt, dd, .scarf, .timeline")) {
    if (it.textContent && !isBetweenSides(contents(it), box(panelOf(it)))) faults.push(`${name(it)} sticks out`)
  }

  const controls = all("button, a, label")
  for (const [index, it] of controls.entries()) {
    if (!isBetweenSides(box(it), box(panelOf(it)))) faults.push(`${name(it)} sticks out`)
    if (!isInside(contents(it), box(it))) faults.push(`${name(it)} is too small for its words`)
    if (parseFloat(getComputedStyle(it).fontSize) < 0.75 * font) faults.push(`${name(it)} has small text`)
    if ([...it.querySelectorAll("svg")].some(icon => box(icon).width < 12)) faults.push(`${name(it)} has a crushed icon`)
    const neighbors = controls.slice(0, index).filter(other => panelOf(other) == panelOf(it))
    if (neighbors.some(other => overlap(box(it), box(other)))) faults.push(`${name(it)} overlaps a control`)
  }

  return faults
}"""


def the_longest_scarf_fits_a_phone_with_a_font_of_24(tab):
    tab.set_font_size(24)
    for width in [360, 390]:
        tab.resize(width, 800)
        tab.open_fresh(8)

        def look(after):
            if tab.run(SCROLLS_SIDEWAYS):
                yield f"at {width}, the page scrolls sideways after {after}"
            if not tab.run(TABS_ARE_WHOLE):
                yield f"at {width}, a tab is cut off after {after}"

        tab.click(*BOTH_TRIALS, "Hint")
        yield from look("a hint")
        tab.click(*marks("Write", alba=8, basil=8), "Watch my theory on trial 1")
        yield from look("watching the theory")
        tab.click(*FIND_ROUTINES)
        add_waits(tab, "B4<A5")
        tab.click("Check every order")
        yield from look("checking every order")
        if tab.run(THREADS) != ["Basil's step 4 to Alba's step 5"]:
            yield f"at {width}, the thread runs from {tab.run(THREADS)}"


def screens(tab):
    """Plays the longest scarf, and stops at each kind of screen. It gives the waits that are there."""
    tab.open_fresh(8)
    tab.click("Hint")
    yield ""
    tab.click(*BOTH_TRIALS, *marks("Knit", alba=8, basil=8), "Hint", "Check my theory")
    yield ""
    tab.click("Watch my theory on trial 1", *["Step forward"] * 16)
    yield ""
    for opener, closer in [("How to play", "Close"), ("Start over", "Cancel")]:
        tab.click(opener)
        yield ""
        tab.click(closer)

    # These are spoiled, stuck, reliable and perfect.
    tab.click(*FIND_ROUTINES)
    for waits in ["B8<A8", "B8<A1 A8<B1", "A4<B1 B4<A5 A8<B5", "B4<A5 A3<B1 A4<B3 A8<B5"]:
        while tab.texts(".waits li"):
            tab.run("() => document.querySelector('.waits button').click()")
            tab.settle()
        add_waits(tab, waits)
        tab.click("Check every order")
        yield waits
    assert tab.texts(".verdict h4") == ["A perfect repair!"]


def thread_for(wait):
    names = {"A": "Alba", "B": "Basil"}
    return " to ".join(f"{names[initial]}'s step {number}" for initial, number in wait.split("<"))


def widths_for(font):
    """Phones' widths closely, and then wider ones, with both sides of where two columns begin."""
    phones = range(320 if font == 16 else 360, 520, 15)
    return [*phones, *range(520, 1100, 60), 62 * font - 1, 62 * font, 1920]


def every_screen_fits_at_every_width_and_font(tab):
    first_seen = {}
    for waits in screens(tab):
        for font in [16, 20, 24]:
            tab.set_font_size(font)
            for width in widths_for(font):
                tab.resize(width, 800)
                faults = tab.run(MISFITS, font)
                if tab.run(SCROLLS_SIDEWAYS):
                    faults.append("the page scrolls sideways")
                if not tab.run(TABS_ARE_WHOLE):
                    faults.append("a tab is cut off")
                if sorted(tab.run(THREADS)) != sorted(map(thread_for, waits.split())):
                    faults.append("a thread misses its steps")
                for fault in faults:
                    first_seen.setdefault(fault, f"at {width} with a font of {font}")

    return [f"{fault}, {where}" for fault, where in first_seen.items()]


run_tests(
    the_longest_scarf_fits_a_phone_with_a_font_of_24,
    every_screen_fits_at_every_width_and_font,
)
