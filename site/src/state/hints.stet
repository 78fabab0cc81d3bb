// Help in reasoning from the notebook, for as long as the routines are secret.
import ./game

// The clues stay the same through a mark or a move, so those don't have the pairs counted again.
live clues = game.workbook.clues()

// How many pairs of routines fit, or none while an uninterrupted trial is missing.
pub live total: Size? = @clues.fitting_pairs()?.size
