// The initials, as they're drawn on the parchment and elsewhere.
import ../art/flakes
import ../art/geometry { Frame }
import ../art/layout { letter_frame }
import ../art/pen
import ../art/versals
import ../letters { Letter }

// Until its group is finished, an initial is only drawn in outline.
pub view Sketch(letter: Letter, panel: Frame) {
  <g class="initial sketch" data-letter={letter.capital()}>
    <Box frame={panel} class="ground"/>
    <path class="letter" d={pen.path(versals.strokes(letter), letter_frame(panel))}/>
  </g>
}

pub view Gilded(letter: Letter, panel: Frame) {
  live outline = pen.path(versals.strokes(letter), letter_frame(panel))

  <g class="initial gilded pigment-{pigment(letter)}" data-letter={letter.capital()}>
    <Box frame={panel} class="ground"/>
    <Box frame={panel.inset(3.0, 3.0)} class="tracery"/>
    <Box frame={panel.inset(1.0, 1.0)} class="edging"/>
    <path class="letter" d={@outline}/>
    <path class="gleam" d={@outline}/>
    <Flakes panel={letter_frame(panel)} seed={Int(letter)}/>
  </g>
}

// Scraps of gold leaf, which drift down onto a letter and melt into it.
view Flakes(panel: Frame, seed: Int) {
  for index, flake in flakes.scatter(panel, seed) key index {
    <g transform="translate({flake.at.x} {flake.at.y})">
      <path
        class="flake"
        d="M-8 -6L-1 -8L8 -7L6 1L8 7L-2 6L-7 8L-6 0Z"
        style.--drift="{flake.drift}px"
        style.--spin="{flake.spin}deg"
        style.--delay="{flake.delay}s"
      />
    </g>
  }
}

const square = Frame { left: 0.0, top: 0.0, width: 100.0, height: 100.0 }

// One capital, at the size of the text around it.
pub view Versal(letter: Letter) {
  <svg class="versal" viewBox="-4 -4 108 108" aria-hidden="true">
    <path d={pen.path(versals.strokes(letter), square)}/>
  </svg>
}

// A small gilded initial, outside the parchment.
pub view Tile(letter: Letter) {
  <span class="tile pigment-{pigment(letter)}"><Versal letter={letter}/></span>
}

// A letter is always painted on the same one of the style sheet's four colors.
fn pigment(letter: Letter) -> Int { Int(letter) % 4 }

view Box(frame: Frame, ...rect) {
  <rect x={frame.left} y={frame.top} width={frame.width} height={frame.height} .../>
}

// The gradients and patterns that the style sheets refer to. They're drawn once, for every SVG.
pub view Paints() {
  <svg class="paints" aria-hidden="true">
    <linearGradient id="gold" x1="0" y1="0" x2="1" y2="1">
      <stop offset="0" stop-color="#fff1b0"/>
      <stop offset="0.25" stop-color="#e9b93a"/>
      <stop offset="0.48" stop-color="#ffe891"/>
      <stop offset="0.7" stop-color="#cf9722"/>
      <stop offset="1" stop-color="#f3cf62"/>
    </linearGradient>
    <pattern id="tracery" width="14" height="14" patternUnits="userSpaceOnUse">
      <path d="M0 7L7 0L14 7L7 14Z" fill="none" stroke="white" stroke-width="0.5"/>
      <circle cx="7" cy="7" r="1.1" fill="white"/>
    </pattern>
  </svg>
}
