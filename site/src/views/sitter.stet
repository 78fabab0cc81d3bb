// A knitter in an armchair, drawn with the origin on the floor between their feet.
import ../rules/knitters { Knitter }
import ../state/on_show { Mood }

pub view Sitter(knitter: Knitter, mood: Mood, steps_taken: Int) {
  <g class="sitter by-{knitter.name}" data-mood={mood.name}>
    <Armchair/>
    <path class="legs" d="M-17 -58V-14M17 -58V-14"/>
    <path class="sweater" d="M-40 4q0 -16 22 -16q13 0 13 16zM40 4q0 -16 -22 -16q-13 0 -13 16z"/>
    <path class="sweater" d="M-38 -58q-8 -78 38 -78t38 78q-38 10 -76 0z"/>
    <path class="yoke" d="M-28 -116l7 7l7 -7l7 7l7 -7l7 7l7 -7l7 7l7 -7"/>
    <g transform="translate(0 -158)">
      <Head knitter={knitter} mood={mood}/>
    </g>
    // Every kind of step looks the same. The key starts the needles again for each one.
    <g key={steps_taken} class="hands" class.clicking={steps_taken > 0}>
      <path class="sleeves" d="M-33 -116q-26 42 12 34M33 -116q26 42 -12 34"/>
      <path class="needles" d="M-34 -68L16 -108M34 -68L-16 -108"/>
      <circle class="skin" cx="-15" cy="-83" r="8"/>
      <circle class="skin" cx="15" cy="-83" r="8"/>
    </g>
  </g>
}

view Armchair() {
  <path class="chair-legs" d="M-56 -26l-5 24M56 -26l5 24"/>
  <rect class="chair" x="-64" y="-172" width="128" height="140" rx="44"/>
  <rect class="cushion" x="-62" y="-56" width="124" height="34" rx="10"/>
  <rect class="cushion" x="-80" y="-92" width="28" height="70" rx="14"/>
  <rect class="cushion" x="52" y="-92" width="28" height="70" rx="14"/>
}

view Head(knitter: Knitter, mood: Mood) {
  <circle class="skin" r="28"/>
  match knitter {
    :alba => {
      <circle class="hair" cy="-36" r="13"/>
      <path class="hair" d="M-30 4a30 33 0 1 1 60 0q-8 -18 -30 -23q-22 5 -30 23z"/>
      <circle class="glasses" cx="-11" r="9"/>
      <circle class="glasses" cx="11" r="9"/>
    }
    :basil => {
      <path class="hair" d="M-28 0q8 12 28 7q20 5 28 -7q2 38 -28 38t-28 -38z"/>
      <path class="sweater" d="M-29 -13q2 -27 29 -27t29 27z"/>
      <path class="brim" d="M-27 -14q27 -6 54 0"/>
      <circle class="bobble" cy="-44" r="7"/>
    }
  }
  <circle class="cheek" cx="-19" cy="8" r="4"/>
  <circle class="cheek" cx="19" cy="8" r="4"/>
  <path class="eyes" d={eyes(mood)}/>
  <path class="mouth" d={mouth(mood)}/>
}

table eyes(mood: Mood) -> Literal {
  :busy     => "M-14 0q3 4 6 0M8 0q3 4 6 0"
  :waiting  => "M-14 0h6M8 0h6"
  :pleased  => "M-14 2q3 -6 6 0M8 2q3 -6 6 0"
  :dismayed => "M-11 -2v4M11 -2v4"
}

table mouth(mood: Mood) -> Literal {
  :busy     => "M-5 16q5 3 10 0"
  :waiting  => "M-5 18l10 -2"
  :pleased  => "M-8 14q8 10 16 0"
  :dismayed => "M-6 19q6 -6 12 0"
}
