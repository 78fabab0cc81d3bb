import site
import widgets/toasts
import widgets/tooltips
import ./state/game
import ./views/controls { Controls }
import ./views/desk { Desk }
import ./views/parlor { Parlor }
import ./views/picker { Picker }
import ./views/scarf { Scarf, Stitches }

const config = site.Config { base: "./" }

view Page() {
  <div class="page">
    <header class="masthead">
      <hgroup>
        <h1>"Two Knitters, One Counter"</h1>
        <p>"Their scarf keeps coming out wrong. Find out why, and mend it."</p>
      </hgroup>
      <Picker/>
    </header>
    <main>
      <div class="play">
        <Brief/>
        <section class="panel" id="trial" aria-label="Trial">
          <Parlor/>
          <Controls/>
        </section>
      </div>
      <Desk/>
    </main>
    <toasts.ToastList/>
    <tooltips.Tooltips/>
    <Stitches/>
  </div>
}

view Brief() {
  <header class="brief">
    <hgroup>
      <h2>"{game.number}. {game.puzzle.title}"</h2>
      <p>"{game.puzzle.story} The counter starts at {game.setup.start}."</p>
    </hgroup>
    <figure class="pattern">
      <figcaption>"The pattern"</figcaption>
      <Scarf outcome={game.wanted}/>
    </figure>
  </header>
}
