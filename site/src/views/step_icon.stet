import icons { Drawing, Icon }
import ../rules/knitters { Step }

pub view StepIcon(step: Step, ...svg) {<Icon name={drawing(step)} .../>}

fn drawing(step: Step) -> Drawing {
  match step {
    :look => icons.eye
    :add => icons.plus
    :knit => icons.volleyball  // It makes a fine ball of yarn.
    :write => icons.pencil
  }
}
