#!/usr/bin/env python3
"""Looks at the page's pixels with forced colors on, as in a Windows contrast theme."""

from itertools import combinations

from lib.chromium import run_tests

SCHEMES = ["light", "dark"]


def plainly_differ(one, other):
    return abs(one - other) > 48


def pixels_changed(before, after):
    return sum(plainly_differ(*pair) for rows in zip(before, after) for pair in zip(*rows))


def edge_width(tab, selector):
    """How deep a control's border or fill is along its top, which is 0 for plain text."""
    rows = tab.picture(selector, margin=2)
    page = rows[0][0]
    top = rows[: len(rows) // 4]
    return sum(sum(plainly_differ(pixel, page) for pixel in row) > len(row) / 3 for row in top)


def a_mark_changes_the_grid(tab):
    for scheme in SCHEMES:
        tab.set_colors(scheme, is_forced=True)
        tab.open_fresh(1)
        grids = {"blank": tab.picture(".routines")}
        for step in ["Read", "Knit"]:
            tab.click(f"Alba 1: {step}")
            grids[step] = tab.picture(".routines")
        for one, other in combinations(grids, 2):
            if pixels_changed(grids[one], grids[other]) < 500:
                yield f"{scheme}: the grid looks the same for {one} and {other}"


def the_move_buttons_look_like_buttons_and_show_when_they_are_unavailable(tab):
    for scheme in SCHEMES:
        tab.set_colors(scheme, is_forced=True)
        tab.open_fresh(1)

        # The words change when she finishes, so this looks only above them.
        before = {name: tab.picture(f".mover.by-{name}")[:6] for name in ["alba", "basil"]}
        tab.click("Finish Alba")
        for name, has_finished in [("alba", True), ("basil", False)]:
            if (pixels_changed(before[name], tab.picture(f".mover.by-{name}")) > 100) != has_finished:
                yield f"{scheme}: {name}'s Move button doesn't show whether it's available"
            if edge_width(tab, f".mover.by-{name}") <= edge_width(tab, f".finisher.by-{name}"):
                yield f"{scheme}: {name}'s Move button stands out no more than Finish"


run_tests(
    a_mark_changes_the_grid,
    the_move_buttons_look_like_buttons_and_show_when_they_are_unavailable,
)
