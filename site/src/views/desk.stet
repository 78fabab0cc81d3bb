// The player's side of the page, with a tab for each half of the puzzle.
import widgets/tabs
import ../state/game { Stage }
import ./hint_panel { HintPanel }
import ./notebook { Notebook }
import ./repair_desk { RepairDesk }
import ./theory { TheoryForm }

pub view Desk() {
  live locked: List<Int> = if game.is_deduced { [] } else { [Int(Stage.repair)] }

  <div class="desk" id="desk" tabindex="-1">
    <tabs.Tabs
      id="stages"
      aria-label="Stages"
      items={Stage.all}
      selected={game.stage}
      disabled={@locked}
      on.select={game.go_to(value)}
    >
      view label(stage) { {stage.title} }
    </tabs.Tabs>
    <tabs.Panel id="stages" class="stage">
      match game.stage {
        :deduce => {
          <TheoryForm/>
          if not game.is_deduced { <HintPanel/> }
          <Notebook/>
        }
        :repair => <RepairDesk/>
      }
    </tabs.Panel>
  </div>
}
