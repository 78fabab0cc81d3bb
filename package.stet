stet 56 sha384:658c0ceddce032c2ec93ad0d6c2df790ca35b82e3f3ce2910de0543e517042ed50e513aa28f6096ac7d51be6bb79e9c1

// The sites that the page may load from or send to. It checks each address against this as it runs (stet doc NEEDS, Pages).
limits site
  may connect to self
  // A handler that could make a Workbook could put it in place of one with a better result.
  only site/src/state/game may use site/src/rules/workbook.Workbook.new
  // So could one that saved progress for itself.
  only site/src/state/game may use site/src/state/saves.change
  // Nothing that draws may get round the Workbook, and fetch the secret routines for itself.
  only site/src/state/game may use site/src/rules/pattern_book.puzzle_numbered

ui site/
