// Links to the handmade puzzles, and to the next one from the basket.
import icons { Icon }
import ../rules/pattern_book { last_handmade }
import ../state/game
import ../state/links

pub view Picker() {
  live is_from_basket = game.number > last_handmade

  <nav aria-label="Scarves">
    for button in links.buttons {
      <a
        href="?scarf={button.number}"
        data-standing={button.standing.name}
        aria-label="Scarf {button.number}"
        aria-current={if game.number == button.number { "page" }}
        data-tip="{button.title}: {button.standing.title}"
      >
        "{button.number}"
      </a>
    }
    <a
      href="?scarf={links.from_basket_button}"
      class.current={@is_from_basket}
      aria-label="Another from the basket"
      data-tip="Another from the basket"
    >
      <Icon name={icons.shopping_basket}/>
    </a>
  </nav>
}
