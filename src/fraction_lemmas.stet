// The algebra behind the claims in contract and resample. A range runs from a / b to c / d, and
// widths and limits are in parts per million.
import ./units { million }

// The part is known to within p and the whole to within w, and a / b is at most r / s.
pub proof fn width_from_steps(
  a: Int,
  b: Int,
  c: Int,
  d: Int,
  p: Int,
  w: Int,
  r: Int,
  s: Int,
  width: Int,
) {
  require a >= 0, 0 < d <= b, s > 0, c - a <= p, b - d <= w, a * s <= r * b
  require (p * s + w * r) * million <= width * d * s

  claim (c * b - a * d) * million <= width * b * d
}

// The ends are rounded inward to `low` and `high`.
pub proof fn half_width_from_ends(a: Int, b: Int, c: Int, d: Int, low: Int, high: Int, half: Int) {
  require b > 0, d > 0, a * d <= c * b, half == max(high - low, 0) / 2
  require (low - 1) * b < a * million <= low * b, high * d <= c * million < (high + 1) * d

  claim 2 * half * (b * d) <= (c * b - a * d) * million < (2 * half + 3) * (b * d)
}

// A range that reaches more than its width above a limit is wholly above it.
pub proof fn stays_above(a: Int, b: Int, c: Int, d: Int, width: Int, limit: Int) {
  require b > 0, d > 0, (c * b - a * d) * million <= width * b * d

  claim if c * million > (limit + width) * d { a * million > limit * b }
}

// If a / b is at most a width that's at most half of c / d, it's at most half of c / d too.
pub proof fn within_half(a: Int, b: Int, c: Int, d: Int, width: Int) {
  require b > 0, d > 0, a * million <= width * b, 2 * width * d <= c * million

  claim 2 * a * d <= c * b
}

// A sample of weight w, whose steps add up to s, has a range that's wide / narrow times too wide.
// Ten elevenths of e is then enough to narrow it.
pub proof fn a_fifth_more_is_enough(w: Int, s: Int, e: Int, wide: Int, narrow: Int) {
  require s >= 2, 25 * s <= w, 0 < narrow <= wide, 6 * w * wide <= 5 * e * narrow

  claim 6 * w <= 5 * e
  claim wide * (2 * w + s) <= 2 * narrow * (10 * e / 11 - s)
}

// A line that rises by `rise` over `run`, from `start`, never falls, even when it's rounded down.
pub proof fn a_line_never_falls(a: Int, b: Int, c: Int, d: Int, start: Int, run: Int, rise: Int) {
  require b > 0, d > 0, a * d <= c * b, start * b <= a * million, run > 0, rise >= 0

  spec (low, high) = (rise * (a * million - start * b), rise * (c * million - start * d))
  claim low / (run * b) <= high / (run * d)

  prove low / (run * b) * run * b <= low
}
