// The two knitters, and the steps that their routines are made of.
import json { Json }

pub table Knitter | title: Str | initial: Str {
  alba            | "Alba"     | "A"
  basil           | "Basil"    | "B"
}

pub Knitter is Json

pub fn Knitter.other(self) -> Knitter {
  claim result != self

  if self == :alba { :basil } else { :alba }
}

// Something that each knitter has one of.
pub data Pair<T> { alba: T, basil: T }
pub Pair<T: Json> is Json

pub fn Pair.of(self, knitter: Knitter) -> edit T {
  if knitter == :alba { @alba } else { @basil }
}

// Players know `look` as Read. It keeps the name that the first version gave it, because saved
// games hold each step by its name in the first column, and wouldn't open under another.
pub table Step | title: Str | meaning: Str {
  look         | "Read"     | "reads the counter and remembers its number"
  add          | "Add 1"    | "remembers the next number up instead"
  knit         | "Knit"     | "knits the row that has the remembered number"
  write        | "Write"    | "sets the counter to the remembered number"
}

pub Step is Json

// Names one of a knitter's steps, counting from 0, without saying what kind it is.
pub data StepId { knitter: Knitter, index: Size }

// Two routines of this length interleave in 12,870 ways, which is few enough to try them all.
pub const max_steps = 8

pub type Routine = List<Step> where it.size <= max_steps

// Reads a routine from its steps' initials, as in "RAKW".
pub fn routine(text: Str) -> Routine {
  text.bytes.map(initial => {
    Step.all.first_where(step => step.title[0] == initial) else panic("no step has that initial")
  })
}

// Writes steps as `routine` reads them.
pub fn initials(steps: [Step]) -> Text { steps.map(step => step.title.first_bytes(1)).join("") }

expect routine("RAWK") == [:look, :add, :write, :knit]
expect initials([:look, :add, :write, :knit]) == "RAWK"
