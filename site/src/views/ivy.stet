import ../art/vines { Ornament, Vine }

const ivy_leaf =
  "M1 0C-3 -2 -2 -6 3 -9C3 -6 4 -4 6 -3.5C9 -4 11 -2 14 0C11 2 9 4 6 3.5C4 4 3 6 3 9C-2 6 -3 2 1 0Z"

const petals = "M-3 -3A3.4 3.4 0 1 1 3 -3A3.4 3.4 0 1 1 3 3A3.4 3.4 0 1 1 -3 3A3.4 3.4 0 1 1 -3 -3Z"

// The style sheet makes each part grow when it's first drawn.
pub view Ivy(vine: Vine) {
  <g class="vine">
    for index, stem in vine.stems key index {
      <path class="stem" d={stem.path} pathLength="1" style.--delay="{stem.delay}s"/>
    }
    for index, ornament in vine.ornaments key index { <Sprout ornament={ornament}/> }
  </g>
}

view Sprout(ornament: Ornament) {
  <g transform="translate({ornament.at.x} {ornament.at.y}) rotate({ornament.degrees}) scale({ornament.size})">
    <g class="sprout pigment-{ornament.pigment}" style.--delay="{ornament.delay}s">
      match ornament.shape {
        :ivy => <path class="ivy" d={ivy_leaf}/>
        :rose => {
          <path class="petals" d={petals}/>
          <circle class="bezant" r="2.6"/>
        }
        :bezant => <circle class="bezant" r="2.3"/>
        :boss => {
          <path class="bezant" d="M0 -25Q5 -5 25 0Q5 5 0 25Q-5 5 -25 0Q-5 -5 0 -25Z"/>
          <path class="petals" d={petals} transform="rotate(45) scale(2.1)"/>
          <circle class="bezant" r="5.5"/>
        }
      }
    </g>
  </g>
}

// The faint drawing that shows where the vines will grow.
pub view Underdrawing(vine: Vine) {
  <path class="underdrawing" d={vine.stems.map(stem => stem.path).join("")}/>
}
