// The rules of the game, in a dialog.
import icons { Icon }
import widgets/dialog
import widgets/shortcuts
import ../rules/knitters { Step }
import ../state/commands
import ./step_icon { StepIcon }

pub view Help() {
  <dialog.Dialog aria-label="How to play" class="help" on.close={commands.close_help()}>
    <div class="title">
      <h2>"How to play"</h2>
      <button class="ghost icon" aria-label="Close" on.click={commands.close_help()}>
        <Icon name={icons.x}/>
      </button>
    </div>
    <p>
      "Alba and Basil share a ball of yarn and a row counter. Each keeps one number in mind, which "
      "is 0 to begin with, and follows a secret routine made of four kinds of step."
    </p>
    <ul>
      for step in Step.all {
        <li><StepIcon step={step}/>" " <b>{step.title}</b> " {step.meaning}."</li>
      }
    </ul>
    <h3>"Work out the routines"</h3>
    <p>
      "You choose who takes their next step, and see the stripes and the count only at the end. "
      "Every trial starts from the same count. Each routine works if it's left alone, so you'll "
      "learn most by interrupting. Try the same trial twice, with the interruption one step later."
    </p>
    <p>
      <b>"Finish Alba"</b> " (Shift+A) and " <b>"Finish Basil"</b> " (Shift+B) take all of that "
      "knitter's remaining steps with one press. They work while you mend the scarf too, but stop "
      "where a waiting point holds the knitter. Undo and Redo still go one step at a time."
    </p>
    <h3>"If you're stuck"</h3>
    <p>
      <b>"What still fits"</b> " counts the pairs of routines, however odd, that have the right "
      "lengths, agree with your peeks, and give every result in your notebook. Your marks play no "
      "part. It needs both uninterrupted trials: all Alba and then all Basil, and the reverse."
    </p>
    <p>
      <b>"Hint"</b> " goes only by what you've seen, and never says what a step is. It gives the "
      "first of these that it can: an uninterrupted trial that's missing, a mark that's ruled out, "
      "a blank step that can be worked out, or a trial that will narrow things down. Otherwise no "
      "trial can tell you more. " <b>"Run it"</b> " plays a suggested trial, in place of any that "
      "you've begun. A hint stays until your notebook, marks or peeks change, and counts once."
    </p>
    <p>
      <b>"Watch my theory"</b> " appears beside each trial once every step is marked. It plays "
      "that trial as your theory would, and points out where it first differs from the real one. "
      "You can pause, step back and forward (U and R), and leave (Escape), but not choose who "
      "moves. It records nothing and isn't a hint. A new mark, a peek, a check or another trial "
      "ends it."
    </p>
    <h3>"Mend the scarf"</h3>
    <p>
      "A waiting point holds one knitter before a step until the other has finished one of theirs. "
      "The scarf is reliable when every order that's left matches the pattern, and the two can "
      "never both be waiting. For the rosette, forbid no order that would have come out right."
    </p>
    <p class="muted">
      "Programmers meet the same troubles, and call them race conditions and deadlocks."
    </p>
    <h3>"Keys"</h3>
    <shortcuts.Sheet commands={commands.commands}/>
  </dialog.Dialog>
}
