// Splits a net load into deductions and payable weight, in whole kilograms.
import ./units { Kilograms, Percentage, million }

pub type Payout {
  pub readonly net: Kilograms,
  pub readonly contaminants: Kilograms,
  pub readonly moisture: Kilograms,
  pub readonly payable: Kilograms,
}
  claim @payable + @contaminants + @moisture == @net

// Rounds down, so that a supplier never loses more than the contract's rate.
fn deduction(weight: Kilograms, rate: Percentage) -> Kilograms {
  claim result * million <= weight * rate.units < (result + 1) * million
  claim result <= weight

  weight * rate.units / million
}

// The contaminants come off first, wet as they were found, and take their water with them. The
// moisture rate then applies only to what's left.
pub fn Payout.new(
  net: Kilograms,
  contaminant_rate: Percentage,
  moisture_rate: Percentage,
) -> Payout {
  claim result.net == net
  claim result.contaminants == net * contaminant_rate.units / million
  claim result.moisture == (net - result.contaminants) * moisture_rate.units / million

  contaminants = deduction(net, contaminant_rate)
  paper = net - contaminants
  moisture = deduction(paper, moisture_rate)
  Payout { net, contaminants, moisture, payable: paper - moisture }
}

// Deducting any water twice would pay less than the exact weight of clean, dry paper that the two
// rates describe. The supplier gets at least that, and the mill pays for under 2 kg more.
pub proof fn pays_for_all_the_paper(
  net: Kilograms,
  contaminants: Percentage,
  moisture: Percentage,
) {
  spec exact = net * (million - contaminants.units) * (million - moisture.units)
  spec paid = Payout(net, contaminants, moisture).payable
  claim exact <= paid * million * million < exact + 2 * million * million
}

proof fn more_weight_at_a_lower_rate_keeps_more(
  light: Kilograms,
  heavy: Kilograms,
  high_rate: Percentage,
  low_rate: Percentage,
) {
  require light <= heavy, low_rate <= high_rate

  claim light - deduction(light, high_rate) <= heavy - deduction(heavy, low_rate)
}

// The ends of the payable range rely on this, which rounding could have broken.
pub proof fn a_better_load_never_pays_less(
  light: Kilograms,
  heavy: Kilograms,
  dirtier: Percentage,
  cleaner: Percentage,
  wetter: Percentage,
  drier: Percentage,
) {
  require light <= heavy, cleaner <= dirtier, drier <= wetter

  claim Payout(light, dirtier, wetter).payable <= Payout(heavy, cleaner, drier).payable

  // The contaminants leave at least as much of the better load.
  more_weight_at_a_lower_rate_keeps_more(light, heavy, dirtier, cleaner)

  // The same holds for the moisture, on what the contaminants leave.
  more_weight_at_a_lower_rate_keeps_more(
    light - deduction(light, dirtier),
    heavy - deduction(heavy, cleaner),
    wetter,
    drier,
  )
}
