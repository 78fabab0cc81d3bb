// Where the player mends the scarf.
import ../state/repair
import ./order_map { OrderMap }
import ./verdict { VerdictCard }
import ./wait_editor { Instruction, WaitEditor, WaitList }

pub view RepairDesk() {
  <section class="panel">
    <hgroup>
      <h3>"Where should they wait?"</h3>
      <Instruction/>
    </hgroup>
    <div class="workings">
      <WaitEditor/>
      <OrderMap/>
    </div>
    <WaitList/>
    <div>
      <footer>
        <p class="tally">
          <b>"{repair.allowed_orders.size.with_commas()} of {repair.orders.size.with_commas()}"</b>
          " orders can still happen."
        </p>
        <button class="primary" on.click={repair.check()}>"Check every order"</button>
      </footer>
      <div id="verdict" aria-live="polite">
        if repair.verdict is some(verdict) { <VerdictCard verdict={verdict}/> }
      </div>
    </div>
  </section>
}
