// The player's side of the page, with a tab for each half of the puzzle.
import widgets/tabs
import ../state/game
import ../state/stage { Stage }
import ./hint_panel { HintPanel }
import ./notebook { Notebook }
import ./repair_desk { RepairDesk }
import ./theory { TheoryForm }

pub view Desk() {
  live locked: List<Int> = if game.is_deduced { [] } else { [Int(Stage.repair)] }

  <div class="desk" id="desk" tabindex="-1">
    <tabs.Tabs
      id="stages"
      aria-label="Stages"
      items={Stage.all}
      selected={stage.current}
      disabled={@locked}
      on.select={stage.go_to(value)}
    >
      view label(item) { {item.title} }
    </tabs.Tabs>
    <tabs.Panel id="stages" class="stage">
      match stage.current {
        :deduce => {
          <TheoryForm/>
          if not game.is_deduced { <HintPanel/> }
          <Notebook/>
        }
        :repair => <RepairDesk/>
      }
    </tabs.Panel>
  </div>
}
