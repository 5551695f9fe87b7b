import math { tau }
import ../art/geometry { Point, path_through, sample }

// Wax spreads unevenly from under the stamp.
const outline = path_through(sample(72, part => {
  angle = tau * part
  Point.at_angle(angle).times(44.0 + 2.6 * (9.0 * angle).sin() + 2.0 * (4.0 * angle + 1.0).sin())
})) + "Z"

// The mark of an unaided win, at the size of the text around it. It's stamped with a quatrefoil,
// since a letter might be taken for one of the page's initials.
pub view Seal() {
  <svg class="seal" viewBox="-50 -50 100 100" role="img" aria-label="wax seal">
    <path class="wax" d={outline}/>
    <circle class="stamp" r="31"/>
    <path
      class="device"
      d="M-9 -9A10 10 0 1 1 9 -9A10 10 0 1 1 9 9A10 10 0 1 1 -9 9A10 10 0 1 1 -9 -9Z"
    />
    <circle class="stamp" r="4"/>
  </svg>
}
