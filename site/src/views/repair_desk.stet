// Where the player mends the scarf.
import ./wait_editor { Instruction, WaitEditor, WaitList }

pub view RepairDesk() {
  <section class="panel">
    <hgroup>
      <h3>"Where should they wait?"</h3>
      <Instruction/>
    </hgroup>
    <WaitEditor/>
    <WaitList/>
  </section>
}
