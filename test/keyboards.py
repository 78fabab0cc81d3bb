#!/usr/bin/env python3
"""Presses keys as other keyboard layouts send them."""

import random
from string import ascii_uppercase

from lib.chromium import ALT, CTRL, META, SHIFT, run_tests


def order(tab):
    return tab.run("() => document.querySelector('#trial .timeline').ariaLabel").removeprefix("Order: ")


def play_scarf_1(tab, *presses):
    """Each press is what the key types, its place, its modifiers, and the order that it should leave."""
    tab.open_fresh(1)
    for typed, place, modifiers, wanted in presses:
        tab.press(typed, place, modifiers)
        if order(tab) != wanted:
            yield f"after {typed} at {place}, the order is '{order(tab)}', not '{wanted}'"


def russian_keys_go_by_their_places(tab):
    return play_scarf_1(
        tab,
        ("ф", "KeyA", 0, "Alba 1"),
        ("и", "KeyB", 0, "Alba 1, Basil 1"),
        ("г", "KeyU", 0, "Alba 1"),
        ("к", "KeyR", 0, "Alba 1, Basil 1"),
        ("Ф", "KeyA", SHIFT, "Alba 1, Basil 1, Alba 2–4"),
        ("и", "KeyB", CTRL, "Alba 1, Basil 1, Alba 2–4"),
        ("т", "KeyN", 0, "nobody has moved"),
    )


def french_keys_go_by_what_they_type(tab):
    return play_scarf_1(tab, ("a", "KeyQ", 0, "Alba 1"), ("q", "KeyA", 0, "Alba 1"))


# What each shortcut makes of "Basil 1, Alba 1", when Basil's step 2 has just been undone.
UNCHANGED = "Basil 1, Alba 1"
EFFECTS = {
    ("a", 0): "Basil 1, Alba 1–2",
    ("b", 0): "Basil 1, Alba 1, Basil 2",
    ("a", SHIFT): "Basil 1, Alba 1–4",
    ("b", SHIFT): "Basil 1, Alba 1, Basil 2–4",
    ("u", 0): "Basil 1",
    ("r", 0): "Basil 1, Alba 1, Basil 2",
    ("n", 0): "nobody has moved",
}

# Among these are capitals, a lone vowel mark, a key that types two letters, and a Cyrillic "а".
OUTSIDE_ASCII = ["ф", "Ф", "а", "α", "ש", "\u0650", "لا", "ฟ", "ㅁ", "é", "ı", "ß", "\u00a0", "𐐀"]
ASCII = [*"abnruABNRUq;1", "Dead", "Unidentified"]


def any_key_on_any_layout_does_what_its_letter_does(tab):
    dice = random.Random(1)
    shortcut_places = [f"Key{letter}" for letter in "ABNRU"]
    other_places = [f"Key{letter}" for letter in ascii_uppercase if letter not in "ABNRU"]
    other_places += ["Digit2", "Semicolon", "Slash", "Backquote", "BracketLeft", "NumpadAdd", ""]

    presses = [(typed, place, 0) for typed in OUTSIDE_ASCII + ASCII for place in shortcut_places]
    for place in shortcut_places + other_places:
        for modifiers in [0, SHIFT, dice.choice([CTRL, ALT, META, CTRL | ALT, CTRL | SHIFT])]:
            presses += [(dice.choice(OUTSIDE_ASCII), place, modifiers), (dice.choice(ASCII), place, modifiers)]

    tab.open_fresh(1)
    for typed, place, modifiers in presses:
        tab.click("New trial", "Move Basil", "Move Alba", "Move Basil", "Undo")
        tab.press(typed, place, modifiers)
        letter = typed if typed.isascii() else place.removeprefix("Key")
        if order(tab) != EFFECTS.get((letter.lower(), modifiers), UNCHANGED) or tab.texts("dialog[open]"):
            yield f"{typed} at {place}, with modifiers {modifiers}, left '{order(tab)}'"


run_tests(
    russian_keys_go_by_their_places,
    french_keys_go_by_what_they_type,
    any_key_on_any_layout_does_what_its_letter_does,
)
