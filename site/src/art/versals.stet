// An alphabet of round capitals, after the Lombardic ones in medieval books.
import ../letters { Letter }
import ./pen { Stroke, ball, curve, line }

pub fn strokes(letter: Letter) -> List<Stroke> {
  match letter {
    :a => pillar(75) + [
      bar(5, 20, 75),
      hair([20, 5, 12, 5, 8, 9, 9, 16]),
      ball(10, 17),
      bow([56, 5, 16, 26, 46, 76, 12, 95]),
      bar(95, 2, 32),
      bar(54, 32, 75),
    ]
    :b => pillar(23)
      + [bow([26, 5, 92, 0, 92, 47, 30, 47]), bow([30, 47, 102, 44, 102, 100, 26, 95])]
    :c => crescent() + [line(:spur, 86, 12, 88, 36), line(:spur, 86, 88, 88, 64)]
    :d => pillar(22) + [bow([26, 5, 106, -1, 106, 101, 26, 95])]
    :e => crescent()
      + [bar(50, 18, 70), ball(70, 50), line(:spur, 86, 12, 88, 34), line(:spur, 86, 88, 88, 66)]
    :f => pillar(27) + [
      bar(5, 27, 88), line(:spur, 84, 3, 90, 32), bar(50, 27, 68), line(:spur, 66, 50, 70, 34),
      line(:spur, 66, 50, 70, 66),
    ]
    :g => crescent()
      + [line(:spur, 86, 12, 88, 34), line(:taper, 80, 55, 81, 88), bar(55, 54, 97), ball(53, 57)]
    :h => pillar(22) + pillar(78) + [hair([22, 52, 42, 40, 58, 60, 78, 48])]
    :i => pillar(50) + [bar(5, 22, 78), bar(95, 22, 78), ball(38, 50), ball(62, 50)]
    :j => [
      bar(5, 36, 92),
      curve(:taper, [64, 5, 64, 70, 74, 97, 36, 96]),
      hair([36, 96, 20, 96, 13, 86, 17, 76]),
      ball(19, 75),
    ]
    :k => pillar(22) + [
      hair([26, 52, 52, 46, 66, 26, 78, 5]),
      bar(5, 60, 95),
      bow([38, 46, 72, 42, 60, 98, 96, 95]),
    ]
    :l => pillar(27) + [bar(95, 27, 88), line(:spur, 84, 97, 91, 60)]
    :m => [
      line(:stem, 50, 16, 50, 95),
      bar(95, 33, 67),
      bow([50, 22, 22, -22, -8, 44, 22, 95]),
      bow([50, 22, 78, -22, 108, 44, 78, 95]),
      bar(95, 3, 25),
      bar(95, 75, 97),
    ]
    :n => [
      line(:stem, 22, 5, 74, 95), line(:hair, 18, 5, 18, 95), line(:hair, 85, 5, 85, 95),
      bar(5, 2, 38), bar(5, 70, 99), bar(95, 3, 34), ball(18, 54), ball(85, 46),
    ]
    :o => ring()
    :p => pillar(25) + [bow([28, 5, 102, -2, 102, 66, 28, 61])]
    :q => ring() + [curve(:spur, [52, 80, 64, 88, 74, 104, 98, 98]), ball(51, 79)]
    :r => pillar(22) + [bow([26, 5, 94, -1, 94, 54, 28, 52]), bow([40, 51, 72, 48, 62, 98, 97, 95])]
    :s => [
      bow([50, 5, -12, 12, 112, 84, 48, 95]),
      hair([50, 5, 62, 4, 72, 7, 80, 13]),
      hair([48, 95, 36, 97, 26, 93, 18, 87]),
      line(:spur, 79, 9, 82, 34),
      line(:spur, 19, 91, 15, 64),
    ]
    :t => pillar(50) + [bar(5, 10, 90), line(:spur, 13, 3, 6, 36), line(:spur, 87, 3, 94, 36)]
    :u => pillar(78) + [
      bar(5, 2, 42),
      curve(:taper, [22, 5, 22, 60, 10, 96, 44, 95]),
      hair([44, 95, 58, 94, 66, 84, 74, 68]),
    ]
    :v => [
      line(:taper, 21, 5, 52, 96),
      hair([52, 96, 62, 60, 76, 30, 84, 5]),
      bar(5, 2, 42),
      bar(5, 66, 98),
      ball(72, 40),
    ]
    :w => [
      line(:taper, 14, 5, 30, 96), line(:taper, 52, 5, 70, 96), line(:hair, 30, 96, 53, 30),
      line(:hair, 70, 96, 90, 5), bar(5, 0, 31), bar(5, 36, 69), bar(5, 76, 100),
    ]
    :x => [
      line(:stem, 22, 5, 78, 95), line(:hair, 82, 5, 18, 95), bar(5, 3, 42), bar(5, 66, 97),
      bar(95, 3, 34), bar(95, 58, 97),
    ]
    :y => [
      line(:taper, 20, 5, 53, 62), line(:hair, 84, 5, 52, 56), line(:stem, 50, 52, 50, 95),
      bar(5, 2, 40), bar(5, 68, 98), bar(95, 28, 72),
    ]
    :z => [
      line(:stem, 74, 5, 26, 95), bar(5, 16, 88), bar(95, 12, 84), line(:spur, 19, 3, 12, 32),
      line(:spur, 82, 97, 90, 66),
    ]
  }
}

fn bow(numbers: [F64]) -> Stroke { curve(:bow, numbers) }

fn hair(numbers: [F64]) -> Stroke { curve(:hair, numbers) }

fn bar(y: F64, left: F64, right: F64) -> Stroke { line(:hair, left, y, right, y) }

// An upright stem with a serif at each end.
fn pillar(x: F64) -> List<Stroke> {
  [line(:stem, x, 5, x, 95), bar(5, x - 20.0, x + 20.0), bar(95, x - 20.0, x + 20.0)]
}

fn crescent() -> List<Stroke> {
  [
    bow([56, 5, 2, 5, 2, 95, 56, 95]),
    hair([56, 5, 68, 5, 78, 9, 87, 16]),
    hair([56, 95, 68, 95, 78, 91, 87, 84]),
  ]
}

fn ring() -> List<Stroke> {
  [bow([50, 5, 2, 5, 2, 95, 50, 95]), bow([50, 5, 98, 5, 98, 95, 50, 95])]
}
