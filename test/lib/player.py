"""What a player presses, for the scripts to share."""

BOTH_TRIALS = ["Finish Alba", "Finish Basil", "New trial", "Finish Basil", "Finish Alba"]
FIND_ROUTINES = ["Peek at Alba", "Peek at Basil"] * 8 + ["Check my theory"]


def marks(step, alba, basil):
    """Marks all the steps alike, given how many each knitter has."""
    lengths = {"Alba": alba, "Basil": basil}
    return [f"{name} {index + 1}: {step}" for name in lengths for index in range(lengths[name])]


def add_waits(tab, waits):
    """Adds waiting points such as "B4<A5", where Basil's fourth step comes before Alba's fifth."""
    for wait in waits.split():
        for initial, number in reversed(wait.split("<")):
            name = {"A": "alba", "B": "basil"}[initial]
            tab.run("it => document.querySelector(it).click()", f".steps.by-{name} button:nth-of-type({number})")
            tab.settle()
