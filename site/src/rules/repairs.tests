import ./knitters { Knitter }
import ./shorthand { order_of, waits_of }
import ./trials { setup_of }

// Alba writes before she knits, and her row is wanted first.
fn verdict_on(waits: Str) -> Verdict {
  setup = setup_of(3, "RAWK", "RAKW")
  judge(setup, setup.outcome(order_of("AAAABBBB")), waits_of(waits))
}

expect verdict_on("") == :spoiled(order_of("BBBBAAAA"))
expect verdict_on("A3<B1") == :spoiled(order_of("AAABBBBA"))
expect verdict_on("A4<B1") == :reliable(order_of("AAABABBB"))
expect verdict_on("A3<B1 A4<B3") == :perfect

test "waiting for each other is found, even before the first step" {
  expect verdict_on("A4<B1 B1<A3") == :stuck(order_of("AA"))
  expect verdict_on("A1<B1 B1<A1") == :stuck([])
  expect verdict_on("A4<B4 B4<A4") == :stuck(order_of("AAABBB"))
}

// A slow model of the judge, which walks the tree of choices and shares no code with it.
data Walk {
  done: [Int; 2] = [0, 0],
  remembered: [Int; 2] = [0, 0],
  counter: Int = 3,
  stripes: Text = "",
  has_jumped: Bool = false,
}

data Findings { can_stick: Bool = false, can_spoil: Bool = false, forbids_good: Bool = false }

fn explore(walk: Walk, routines: [Str], waits: [Wait], edit found: Findings) {
  var unfinished = 0, held = 0
  for who in 0..2 {
    if walk.done[who] == routines[who].size { continue }
    is_held = waits.any(wait => {
      Int(wait.waiter) == who and wait.step == walk.done[who] and wait.until >= walk.done[1 - who]
    })

    unfinished += 1
    if is_held { held += 1 }
    next = after_step(walk, who, routines[who][walk.done[who]])
    explore(Walk { ..next, has_jumped: walk.has_jumped or is_held }, routines, waits, edit found)
  }

  is_right = walk.stripes == "0:4 1:5 " and walk.counter == 5
  if unfinished > 0 and held == unfinished and not walk.has_jumped { found.can_stick = true }
  if unfinished == 0 and not is_right and not walk.has_jumped { found.can_spoil = true }
  if unfinished == 0 and is_right and walk.has_jumped { found.forbids_good = true }
}

fn after_step(take walk: Walk, who: Int, initial: u8) -> Walk {
  match initial {
    'R' => walk.remembered[who] = walk.counter
    'A' => walk.remembered[who] += 1
    'K' => walk.stripes.add("{who}:{walk.remembered[who]} ")
    else => walk.counter = walk.remembered[who]
  }

  walk.done[who] += 1
  walk
}

fn agrees_with_model(alba: Str, basil: Str, waits: [Wait]) -> Bool {
  var found = Findings {}
  explore(Walk {}, [alba, basil], waits, edit found)
  setup = setup_of(3, alba, basil)
  match judge(setup, setup.outcome(order_of("AAAAABBBBB")), waits) {
    :stuck(_) => found.can_stick
    :spoiled(_) => found.can_spoil and not found.can_stick
    :reliable(_) => found == Findings { forbids_good: true }
    :perfect => found == Findings {}
  }
}

type StepIndex = Size where it < 5

test "the judge agrees with the model" (points: List<(Knitter, StepIndex, StepIndex)>) {
  set_time_limit(120s)
  waits = points.map(((waiter, step, until)) => Wait { waiter, step, until })
  expect agrees_with_model("RAWKW", "RAWRK", waits)
}

test "the judge agrees with the model on every pair of Basil's waiting points" {
  first = Wait { waiter: :basil, step: each(0..5), until: each(0..5) }
  second = Wait { waiter: :basil, step: each(0..5), until: each(0..5) }
  expect agrees_with_model("RAWKW", "RAWRK", [first, second])
}
