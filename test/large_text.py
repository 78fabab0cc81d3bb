#!/usr/bin/env python3
"""Measures the page with the browser's font made larger."""

from lib.chromium import run_tests
from lib.player import BOTH_TRIALS, FIND_ROUTINES, marks

SCROLLS_SIDEWAYS = "() => document.documentElement.scrollWidth > document.documentElement.clientWidth"

TABS_ARE_WHOLE = """() => [...document.querySelectorAll("[role=tab], [role=tablist]")]
  .every(it => it.scrollWidth <= it.clientWidth)"""

# The steps that are beside each thread's two ends, as in "Basil's step 4 to Alba's step 5".
THREADS = """() => [...document.querySelectorAll(".cord")].map(cord =>
  [0, cord.getTotalLength()].map(along => {
    const { x, y } = cord.getPointAtLength(along).matrixTransform(cord.getScreenCTM())
    const step = [...document.querySelectorAll(".steps button")].find(button => {
      const box = button.getBoundingClientRect()
      return box.top < y && y < box.bottom && Math.min(Math.abs(x - box.left), Math.abs(x - box.right)) < 16
    })
    return step?.ariaLabel.split(" (")[0] ?? "nothing"
  }).join(" to "))"""


def add_waits(tab, waits):
    """Adds waiting points such as "B4<A5", where Basil's fourth step comes before Alba's fifth."""
    for wait in waits.split():
        for initial, number in reversed(wait.split("<")):
            name = {"A": "alba", "B": "basil"}[initial]
            tab.run("it => document.querySelector(it).click()", f".steps.by-{name} button:nth-of-type({number})")
            tab.settle()


def the_longest_scarf_fits_a_phone_with_a_font_of_24(tab):
    tab.set_font_size(24)
    for width in [360, 390]:
        tab.resize(width, 800)
        tab.open_fresh(8)

        def look(after):
            if tab.run(SCROLLS_SIDEWAYS):
                yield f"at {width}, the page scrolls sideways after {after}"
            if not tab.run(TABS_ARE_WHOLE):
                yield f"at {width}, a tab is cut off after {after}"

        tab.click(*BOTH_TRIALS, "Hint")
        yield from look("a hint")
        tab.click(*marks("Write", alba=8, basil=8), "Watch my theory on trial 1")
        yield from look("watching the theory")
        tab.click(*FIND_ROUTINES)
        add_waits(tab, "B4<A5")
        tab.click("Check every order")
        yield from look("checking every order")
        if tab.run(THREADS) != ["Basil's step 4 to Alba's step 5"]:
            yield f"at {width}, the thread runs from {tab.run(THREADS)}"


run_tests(the_longest_scarf_fits_a_phone_with_a_font_of_24)
