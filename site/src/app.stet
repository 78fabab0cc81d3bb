import icons { Icon }
import site
import widgets/dialog
import widgets/shortcuts
import widgets/toasts
import widgets/tooltips
import ./state/commands
import ./state/game
import ./state/rehearsal
import ./state/saves
import ./views/controls { Controls }
import ./views/desk { Desk }
import ./views/help { Help }
import ./views/parlor { Parlor }
import ./views/picker { Picker }
import ./views/rehearsal_panel { RehearsalPanel }
import ./views/scarf { Scarf, Stitches }

const config = site.Config { base: "./" }

// Saved progress changes only by way of a Workbook, or when the player has agreed to start over.
claim before saves.forget(_) { dialog.confirm returned true }
claim never uses Storage.set except [game.change, saves.forget]

view Page() {
  var listener = shortcuts.Listener()

  <div
    class="page"
    on.keydown={
      press = commands.in_latin(event)
      if @listener.press(press, commands.commands) is some(id) { commands.run(id) }
    }
  >
    <Masthead/>
    <main>
      <div class="play" class.rehearsing={rehearsal.is_on}>
        <Brief/>
        if rehearsal.current is some(watched) {
          <RehearsalPanel watched={watched}/>
        } else {
          <section class="panel" id="trial" aria-label="Trial">
            <Parlor/>
            <Controls/>
          </section>
        }
      </div>
      <Desk/>
    </main>
    if commands.is_help_open { <Help/> }
    <dialog.ConfirmDialog/>
    <toasts.ToastList/>
    <tooltips.Tooltips/>
    <Stitches/>
  </div>
}

view Masthead() {
  <header class="masthead">
    <hgroup>
      <h1>"Two Knitters, One Counter"</h1>
      <p>"Their scarf keeps coming out wrong. Find out why, and mend it."</p>
    </hgroup>
    <Picker/>
    <div>
      <button class="ghost" on.click={commands.run(:help)}>
        <Icon name={icons.book_open}/>"How to play"
      </button>
      <button class="ghost" on.click={commands.start_over()}>
        <Icon name={icons.scissors}/>"Start over"
      </button>
    </div>
  </header>
}

view Brief() {
  <header class="brief">
    <hgroup>
      <h2>"{game.number}. {game.title}"</h2>
      <p>"{game.story} The counter starts at {game.start}."</p>
    </hgroup>
    <figure class="pattern">
      <figcaption>"The pattern"</figcaption>
      <Scarf outcome={game.wanted}/>
    </figure>
  </header>
}
