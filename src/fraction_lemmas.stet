// The algebra behind the claims in resample. A range runs from a / b to c / d, and widths and
// limits are in parts per million.
import ./units { million }

// The part is known to within p and the whole to within w, and a / b is at most r / s.
pub proof fn width_from_steps(
  a: Int,
  b: Int,
  c: Int,
  d: Int,
  p: Int,
  w: Int,
  r: Int,
  s: Int,
  width: Int,
) {
  require a >= 0, 0 < d <= b, s > 0, c - a <= p, b - d <= w, a * s <= r * b
  require (p * s + w * r) * million <= width * d * s

  claim (c * b - a * d) * million <= width * b * d
}

pub proof fn width_from_ends(a: Int, b: Int, c: Int, d: Int, low: Int, high: Int) {
  require b > 0, d > 0, a * million <= low * b, high * d <= c * million

  claim (high - low) * b * d <= (c * b - a * d) * million
}

pub proof fn width_within_ends(a: Int, b: Int, c: Int, d: Int, low: Int, high: Int) {
  require b > 0, d > 0, low * b < a * million, c * million < high * d

  claim (c * b - a * d) * million < (high - low) * b * d
}

// A range that reaches more than its width above a limit is wholly above it.
pub proof fn stays_above(a: Int, b: Int, c: Int, d: Int, width: Int, limit: Int) {
  require b > 0, d > 0, (c * b - a * d) * million <= width * b * d

  claim if c * million > (limit + width) * d { a * million > limit * b }
}

// If a / b is at most a width that's at most half of c / d, it's at most half of c / d too.
pub proof fn within_half(a: Int, b: Int, c: Int, d: Int, width: Int) {
  require b > 0, d > 0, a * million <= width * b, 2 * width * d <= c * million

  claim 2 * a * d <= c * b
}
