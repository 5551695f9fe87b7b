import random
import ./geometry { Frame, Point }

// A scrap of gold leaf that lands `at` a point, having drifted sideways and spun on its way down.
pub data Flake { at: Point, drift: F64, spin: F64, delay: F64 }

// A taller letter gets more flakes.
pub fn scatter(frame: Frame, seed: Int) -> List<Flake> {
  var rng = random.new(seed)
  List.filled_by((frame.height / 7.0).to_int_clamped(4, 28), _ => Flake {
    at: Point {
      x: frame.left + frame.width * rng.float(),
      y: frame.top + frame.height * rng.float(),
    },
    drift: 90.0 * (rng.float() - 0.5),
    spin: 500.0 * (rng.float() - 0.5),
    delay: 0.5 * rng.float(),
  })
}
