import ./shorthand { order_of }
import ./trials { setup_of }

test "a theory describes a setup only when it has no blanks" {
  truth = setup_of(3, "RK", "W")
  var theory = blank_theory(truth)
  theory.alba = [:add, :knit]
  expect supposed_setup(theory, truth) is none
  theory.basil[0] = :look
  expect supposed_setup(theory, truth) == setup_of(3, "AK", "R")
}

test "routines that agree when the knitters take turns are told apart by an interruption" {
  (truth, guess) = (setup_of(3, "RAWK", "RAKW"), setup_of(3, "RAKW", "RAKW"))
  expect telling_order(truth, guess) == order_of("AAABBBBA")
}

test "a difference that no trial can show isn't held against a theory" {
  expect telling_order(setup_of(3, "RAKWR", "RAKW"), setup_of(3, "RAKWA", "RAKW")) is none
}
