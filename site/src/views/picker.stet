// Links to the handmade puzzles, and to the next one from the basket.
import icons { Icon }
import ../rules/pattern_book { last_handmade }
import ../state/game

pub view Picker() {
  live is_from_basket = game.number > last_handmade

  <nav aria-label="Scarves">
    for number in 1..=last_handmade {
      (title, standing) = game.title_and_standing(number)
      <a
        href="?scarf={number}"
        data-standing={standing.name}
        aria-label="Scarf {number}"
        aria-current={if game.number == number { "page" }}
        data-tip="{title}: {standing.title}"
      >
        "{number}"
      </a>
    }
    <a
      href="?scarf={game.next_from_basket()}"
      class.current={@is_from_basket}
      aria-label="Another from the basket"
      data-tip="Another from the basket"
    >
      <Icon name={icons.shopping_basket}/>
    </a>
  </nav>
}
