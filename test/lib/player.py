"""The labels that a player presses, for the scripts to share."""

BOTH_TRIALS = ["Finish Alba", "Finish Basil", "New trial", "Finish Basil", "Finish Alba"]
FIND_ROUTINES = ["Peek at Alba", "Peek at Basil"] * 8 + ["Check my theory"]


def marks(step, alba, basil):
    """Marks all the steps alike, given how many each knitter has."""
    lengths = {"Alba": alba, "Basil": basil}
    return [f"{name} {index + 1}: {step}" for name in lengths for index in range(lengths[name])]
