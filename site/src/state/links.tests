import random
import test_tabs { css, open_tab }
import ../rules/pattern_book { puzzle_numbered }
import ../views/player { add_wait, mend, open_repair, save_text, shown }

with test_tabs

test "the basket always has another scarf" {
  tab = open_tab("/")
  tab.click("Another from the basket")
  tab.click("Another from the basket")
  expect shown(tab, "h2") == "10. From the Basket"
  expect shown(tab, ".brief p").contains("new habits, and neither will own up to them.")
}

test "the basket passes over a scarf that has been mended" {
  from = each(1, 9999)
  tab = open_repair(9)
  for wait in puzzle_numbered(9).proposed_repair() { add_wait(tab, wait) }
  tab.click("Check every order")
  expect shown(tab, ".verdict h4") == "A perfect repair!"
  tab.visit("/?scarf={from}")
  tab.click("Another from the basket")
  expect shown(tab, "h2") == "10. From the Basket"
}

test "On to the basket passes over a basket scarf that's mended" {
  mend(9, "A5<B1").close()
  tab = mend(8, "B4<A5 A3<B1 A4<B3 A8<B5")
  tab.click("On to the basket")
  expect tab.address() == "/?scarf=10"
  tab.click("Scarf 8")
  expect shown(tab, "h2") == "8. The County Show"
}

test "Next scarf passes over one that's reliable, but not one whose routines are only found" {
  mend(2, "B4<A1").close()
  open_repair(3).close()
  tab = mend(1, "A4<B1")
  expect shown(tab, "[data-standing=reliable], [data-standing=deduced]") == "2 3"
  tab.click("Next scarf")
  expect tab.address() == "/?scarf=3"
}

test "the link is to the basket once the later handmade scarves are mended" {
  mend(8, "B4<A5 A3<B1 A4<B3 A8<B5").close()
  tab = mend(7, "B3<A1 B4<A5 A3<B5 A6<B7")
  tab.click("On to the basket")
  expect tab.address() == "/?scarf=9"
}

test "after the last scarf, the basket starts again" {
  tab = mend(9999, "A7<B1")
  tab.click("Next scarf")
  expect tab.address() == "/?scarf=9"
}

test "when the basket starts again, both links pass over a scarf that's mended" {
  mend(9, "A5<B1").close()
  tab = mend(9999, "A7<B1")
  expect shown(tab, ".verdict h4") == "The scarf is reliable!"
  tab.click(each("Next scarf", "Another from the basket"))
  expect tab.address() == "/?scarf=10"
}

// Progress with any result, which now and then no longer fits its scarf.
fn random_progress(blank: Progress, edit dice: random.Rng) -> Progress {
  results: List<Standing> = [:unsolved, :deduced, :reliable, :reliable, :perfect, :perfect]
  var drawn = Progress { ..blank, standing: results[dice.below(results.size)] }
  if dice.below(6) == 0 { drawn.revealed.alba = 9 }
  drawn
}

test "whatever is saved, a verdict's link agrees with the buttons at the top" {
  set_time_limit(120s)
  open = each(1, 4, 7, 8, 9, 10)
  blanks = List.filled_by(12, index => Progress(puzzle_numbered(index + 1).setup))
  repair = puzzle_numbered(open).proposed_repair()
  repaired = Progress { ..blanks[open - 1], waits: repair, standing: :perfect }
  tab = open_tab("/?scarf={open}")
  var dice = random.new(open)
  for round in 0..20 {
    var drawn = Map<Int, Progress>()
    for index, blank in blanks { drawn[index + 1] = random_progress(blank, edit dice) }
    drawn[open] = repaired
    save_text(tab, saves.text_for(drawn))
    if round == 0 { tab.click("Check every order") }

    var href = tab.attribute("Another from the basket", "href")
    var words = if open <= 8 { "On to the basket" } else { "Next scarf" }
    for later in reverse (open + 1)..=8 {
      if tab.attribute("Scarf {later}", "data-standing") is some("unsolved" | "deduced") {
        href = tab.attribute("Scarf {later}", "href")
        words = "Next scarf"
      }
    }

    expect tab.attribute(css(".verdict a"), "href") == href and shown(tab, ".verdict a") == words
  }
}
