// How many pairs of routines still fit.
import ../state/hints

pub view HintPanel() {
  <section class="panel">
    <hgroup>
      <h3>"What still fits"</h3>
      <Total/>
    </hgroup>
  </section>
}

view Total() {
  <p class="total" role="status">
    if hints.total is some(total) {
      <b>{total.with_noun("pair", "pairs")}</b>
      " of routines {if total == 1 { "fits" } else { "fit" }} what you've seen."
    } else {
      "To count what fits, the notebook needs both uninterrupted trials: all Alba and then all "
      "Basil, and the reverse."
    }
  </p>
}
