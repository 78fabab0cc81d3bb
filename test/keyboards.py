#!/usr/bin/env python3
"""Presses keys as other keyboard layouts send them."""

from lib.chromium import CTRL, SHIFT, run_tests


def order(tab):
    return tab.run("() => document.querySelector('#trial .timeline').ariaLabel").removeprefix("Order: ")


def play_scarf_1(tab, *presses):
    """Each press is what the key types, its place, its modifiers, and the order that it should leave."""
    tab.open_fresh(1)
    for typed, place, modifiers, wanted in presses:
        tab.press(typed, place, modifiers)
        if order(tab) != wanted:
            yield f"after {typed} at {place}, the order is '{order(tab)}', not '{wanted}'"


def russian_keys_go_by_their_places(tab):
    return play_scarf_1(
        tab,
        ("ф", "KeyA", 0, "Alba 1"),
        ("и", "KeyB", 0, "Alba 1, Basil 1"),
        ("г", "KeyU", 0, "Alba 1"),
        ("к", "KeyR", 0, "Alba 1, Basil 1"),
        ("Ф", "KeyA", SHIFT, "Alba 1, Basil 1, Alba 2–4"),
        ("и", "KeyB", CTRL, "Alba 1, Basil 1, Alba 2–4"),
        ("т", "KeyN", 0, "nobody has moved"),
    )


def french_keys_go_by_what_they_type(tab):
    return play_scarf_1(tab, ("a", "KeyQ", 0, "Alba 1"), ("q", "KeyA", 0, "Alba 1"))


run_tests(
    russian_keys_go_by_their_places,
    french_keys_go_by_what_they_type,
)
