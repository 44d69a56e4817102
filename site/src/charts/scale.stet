// A chart's vertical scale, which always starts at zero.
import ../rules/curve { Curve, Grams, peak }

const max_steps = 5

pub data Scale { top: Grams, step: Grams } where top > 0 and step > 0

pub fn Scale.fitting(curves: [Curve]) -> Scale {
  claim every curve in curves { result.fits(curve) }

  highest = peak(curves.map(curve => peak(curve)))
  step = round_step(highest)
  Scale { top: (highest / step + 1) * step, step }
}

pub spec fn Scale.fits(self, curve: Curve) -> Bool {
  every amount in curve { amount <= @top }
}

// A step is a whole number of kilograms: 1, 2 or 5, followed by zeros.
fn round_step(highest: Grams) -> Grams {
  claim result > 0

  var power = 1000
  loop {
    invariant power > 0

    for digit in [1, 2, 5] {
      if highest < digit * power * max_steps { return digit * power }
    }

    power *= 10
  }
}

pub fn Scale.ticks(self) -> List<Grams> { List.filled_by(@top / @step, i => (i + 1) * @step) }
