// Links to the handmade puzzles, and to the next one from the basket.
import icons { Icon }
import ../rules/pattern_book { handmade }
import ../state/game

pub view Picker() {
  live is_from_basket = game.number > handmade.size

  <nav aria-label="Scarves">
    for i, puzzle in handmade key i {
      standing = game.workbook_for(i + 1, puzzle).progress.standing
      <a
        href="?scarf={i + 1}"
        data-standing={standing.name}
        aria-label="Scarf {i + 1}"
        aria-current={if game.number == i + 1 { "page" }}
        data-tip="{puzzle.title}: {standing.title}"
      >
        "{i + 1}"
      </a>
    }
    <a
      href="?scarf={game.next_from_basket()}"
      class.current={@is_from_basket}
      aria-label="Another from the basket"
      data-tip="Another from the basket"
    >
      <Icon name={icons.shopping_basket}/>
    </a>
  </nav>
}
