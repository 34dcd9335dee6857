// The small drawing that explains each reply.
import ../rules/questions { Sign }
import ../solid/examples { example_of }
import ./carton { Carton }

pub view SignDrawing(sign: Sign) {
  if example_of(sign) is some(scene) {
    <Carton scene={scene}/>
  } else if sign.is_moot {
    <NoSuchPart/>
  } else {
    <EndEdge reach={if sign == :double_edge { 98 } else { 42 }}/>
  }
}

view NoSuchPart() {
  <svg class="missing" viewBox="0 0 120 100" aria-hidden="true">
    <circle cx="60" cy="50" r="24"/>
    <path d="M38 72L82 28"/>
  </svg>
}

// The foot of a narrow wall, with the two long flaps under it drawn far thicker than they are.
view EndEdge(reach: Int) {
  <svg viewBox="0 0 120 100" aria-hidden="true">
    <path class="wall" d="M8 12l17 -5l18 7l17 -6l18 6l17 -7l17 5V72H8Z"/>
    <path class="inner" d="M8 72h{reach}v8H13q-5 0 -5 -5Z"/>
    <path class="outer" d="M112 72V82q0 6 -6 6H8v-8H107V72Z"/>
  </svg>
}
