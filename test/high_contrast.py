#!/usr/bin/env python3
"""Looks at the page's pixels with forced colors on, as in a Windows contrast theme."""

import re
from itertools import combinations
from pathlib import Path

from lib.chromium import run_tests
from lib.player import BOTH_TRIALS, FIND_ROUTINES, marks

SCHEMES = ["light", "dark"]


def plainly_differ(one, other):
    return abs(one - other) > 48


def pixels_changed(before, after):
    return sum(plainly_differ(*pair) for rows in zip(before, after) for pair in zip(*rows))


def share_inked(picture, page):
    return sum(plainly_differ(pixel, page) for row in picture for pixel in row) / sum(map(len, picture))


def edge_width(tab, selector):
    """How deep a control's border or fill is along its top, which is 0 for plain text."""
    rows = tab.picture(selector, margin=2)
    page = rows[0][0]
    middle = len(rows[0]) // 2
    return sum(any(plainly_differ(it, page) for it in row[middle - 6 : middle + 6]) for row in rows[:8])


def a_mark_changes_the_grid(tab):
    for scheme in SCHEMES:
        tab.set_colors(scheme, is_forced=True)
        tab.open_fresh(1)
        grids = {"blank": tab.picture(".routines")}
        for step in ["Read", "Knit"]:
            tab.click(f"Alba 1: {step}")
            grids[step] = tab.picture(".routines")
        for one, other in combinations(grids, 2):
            if pixels_changed(grids[one], grids[other]) < 500:
                yield f"{scheme}: the grid looks the same for {one} and {other}"


def the_move_buttons_look_like_buttons_and_show_when_they_are_unavailable(tab):
    for scheme in SCHEMES:
        tab.set_colors(scheme, is_forced=True)
        tab.open_fresh(1)

        # The words change when she finishes, so this looks only above them.
        before = {name: tab.picture(f".mover.by-{name}")[:6] for name in ["alba", "basil"]}
        tab.click("Finish Alba")
        for name, has_finished in [("alba", True), ("basil", False)]:
            if (pixels_changed(before[name], tab.picture(f".mover.by-{name}")) > 100) != has_finished:
                yield f"{scheme}: {name}'s Move button doesn't show whether it's available"
            if edge_width(tab, f".mover.by-{name}") <= edge_width(tab, f".finisher.by-{name}"):
                yield f"{scheme}: {name}'s Move button stands out no more than Finish"


def a_mark_alone_is_filled_in_and_the_focus_and_a_hint_show_beside_it(tab):
    row = "#guess-alba-1"
    for scheme in SCHEMES:
        tab.set_colors(scheme, is_forced=True)
        tab.open_fresh(1)
        tab.click(*BOTH_TRIALS)
        page = tab.picture(row, margin=5)[0][0]
        cells = {step: f'{row} label:has([aria-label$="{step}"])' for step in ["Read", "Add 1", "Knit", "Write"]}
        for marked in cells:
            tab.click(f"Alba 2: {marked}")
            if marked != "Add 1":  # That's the true step, so only the others are ruled out.
                unhinted = tab.picture(row, margin=5)
                tab.click("Hint")
                if pixels_changed(unhinted, tab.picture(row, margin=5)) < 500:
                    yield f"{scheme}: a hint doesn't show on a row that's marked {marked}"

            for step, cell in cells.items():
                unfocused = tab.picture(cell, margin=4)
                tab.run("it => document.querySelector(it).control.focus()", cell)
                if pixels_changed(unfocused, tab.picture(cell, margin=4)) < 150:
                    yield f"{scheme}: the focus doesn't show on {step} when {marked} is marked"
                if (share_inked(tab.picture(cell), page) > 0.7) != (step == marked):
                    yield f"{scheme}: when {marked} is marked, {step} says otherwise"
                tab.run("() => document.activeElement.blur()")


def screens(tab):
    """Plays a basket scarf, and stops at screens that between them have each state."""
    tab.open_fresh(9)
    tab.click(*BOTH_TRIALS, "Peek at Alba", *marks("Knit", alba=5, basil=4), "Hint")
    yield
    tab.click("Watch my theory on trial 1", *["Step forward"] * 9)
    yield
    tab.click(*FIND_ROUTINES, "Dismiss", "Alba's step 1 (Read)")
    yield
    tab.click("Scarf 1")
    yield


def states():
    """Selectors for ARIA's states, and for each class that a view turns on and off."""
    views = "".join(path.read_text() for path in Path("site/src").rglob("*.stet"))
    classes = set(re.findall(r"class\.([\w-]+)=", views))

    # A verdict's heading says whether it passed, and the other two only move things.
    classes -= {"passed", "clicking", "rehearsing"}
    flags = ["aria-current", "aria-disabled", "aria-pressed", "aria-selected"]
    return {f".{name}" for name in classes} | {f'[{flag}]:not([{flag}="false"])' for flag in flags}


# Labels one element of each kind that's in a state, and gives their kinds.
PICK_SAMPLES = """state => {
  for (const old of document.querySelectorAll("[data-sample]")) delete old.dataset.sample
  const kind = it => [it.localName, ...it.classList].filter(name => !name.startsWith("by-")).join(".")
  const samples = new Map([...document.querySelectorAll(state)].map(it => [kind(it), it]))
  for (const [name, element] of samples) element.dataset.sample = name
  return [...samples.keys()]
}"""

# Takes an element out of a state, or puts it back.
TOGGLE = """(sample, state) => {
  const element = document.querySelector(sample), name = state.match(/[\\w-]+/)[0]
  if (state[0] == ".") return element.classList.toggle(name)
  const value = element.getAttribute(name)
  value ? element.removeAttribute(name) : element.setAttribute(name, element.wasSetTo)
  element.wasSetTo = value
}"""


def with_and_without(tab, sample, state):
    pictures = []
    for _ in range(2):
        pictures.append(tab.picture(sample, margin=4))
        tab.run(TOGGLE, sample, state)
    return pictures


def every_state_that_shows_in_ordinary_colors_still_shows_and_every_button_has_an_edge(tab):
    for scheme in SCHEMES:
        tab.set_colors(scheme, is_forced=True)
        all_states, seen = states(), set()
        for _ in screens(tab):
            for state in sorted(all_states):
                for kind in tab.run(PICK_SAMPLES, state):
                    seen.add(state)
                    sample = f'[data-sample="{kind}"]'
                    if pixels_changed(*with_and_without(tab, sample, state)) < 30:
                        tab.set_colors(scheme, is_forced=False)
                        if len(set(map(tuple, with_and_without(tab, sample, state)))) > 1:
                            yield f"{scheme}: {kind} no longer shows {state}"
                        tab.set_colors(scheme, is_forced=True)

            for kind in tab.run(PICK_SAMPLES, "button:not([role=tab], :disabled), a"):
                if edge_width(tab, f'[data-sample="{kind}"]') == 0:
                    yield f"{scheme}: {kind} looks like plain text"

        for state in all_states - seen:
            yield f"no screen here has {state}, so add one that does"


run_tests(
    a_mark_changes_the_grid,
    the_move_buttons_look_like_buttons_and_show_when_they_are_unavailable,
    a_mark_alone_is_filled_in_and_the_focus_and_a_hint_show_beside_it,
    every_state_that_shows_in_ordinary_colors_still_shows_and_every_button_has_an_edge,
)
