// The small drawing that explains each reply.
import ../rules/questions { Sign }
import ../solid/examples { example_of }
import ./carton { Carton }

pub view SignDrawing(sign: Sign) {
  if example_of(sign) is some(scene) {
    <Carton scene={scene}/>
  } else if sign.is_moot {
    <NoSuchPart/>
  } else if sign.question == :hinges {
    <Hinges is_reversed={sign == :opposite_walls}/>
  } else {
    <EndEdge reach={if sign == :double_edge { 98 } else { 42 }}/>
  }
}

view NoSuchPart() {
  <svg class="missing" viewBox="0 0 120 100" aria-hidden="true">
    <circle cx="60" cy="50" r="24"/>
    <path d="M38 72L82 28"/>
  </svg>
}

// The carton from its narrow side, with both ends ajar. Each end is one stroke with its own wall.
view Hinges(is_reversed: Bool) {
  <svg class="hinges" viewBox="0 0 120 132" aria-hidden="true">
    <path class="wall" d="M16 28H104V104H16Z"/>
    <path class="board" d="M16 104V28L86 5l5 15"/>
    if is_reversed {
      <path class="board opposite" d="M104 28V104L34 127l-5 -15"/>
    } else {
      <path class="board" d="M16 104L86 127l5 -15"/>
    }
    <circle class="fold" cx="16" cy="28" r="7"/>
    <circle class="fold" cx={if is_reversed { 104 } else { 16 }} cy="104" r="7"/>
  </svg>
}

// The foot of a narrow wall, with the two long flaps under it drawn far thicker than they are.
view EndEdge(reach: Int) {
  <svg viewBox="0 0 120 100" aria-hidden="true">
    <path class="wall" d="M8 12l17 -5l18 7l17 -6l18 6l17 -7l17 5V72H8Z"/>
    <path class="inner" d="M8 72h{reach}v8H13q-5 0 -5 -5Z"/>
    <path class="outer" d="M112 72V82q0 6 -6 6H8v-8H107V72Z"/>
  </svg>
}
