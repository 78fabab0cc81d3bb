// Where the player mends the scarf.
import ../state/repair
import ./verdict { VerdictCard }
import ./wait_editor { Instruction, WaitEditor, WaitList }

pub view RepairDesk() {
  <section class="panel">
    <hgroup>
      <h3>"Where should they wait?"</h3>
      <Instruction/>
    </hgroup>
    <WaitEditor/>
    <WaitList/>
    <div>
      <footer>
        <button class="primary" on.click={repair.check()}>"Check every order"</button>
      </footer>
      <div id="verdict" aria-live="polite">
        if repair.verdict is some(verdict) { <VerdictCard verdict={verdict}/> }
      </div>
    </div>
  </section>
}
