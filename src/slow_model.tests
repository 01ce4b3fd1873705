// A slow model of a load and its contract, which tries every way that the scales could have
// rounded. It shares no code with the program. Weights are in milligrams, and limits and rates are
// in parts per million.
import ./ratio { Ratio }

// The step is even. The name is the only one that's used with this keyword.
pub data Reading { keyword: Text, name: Text, mg: Int, step: Int }

// Rounds a weight to the scale's step.
pub fn Reading.new(keyword: Str, name: Str, weight: Int, step: Int) -> Reading {
  Reading { keyword, name, mg: (weight + step / 2) / step * step, step }
}

pub fn Reading.least(self) -> Int { max(@mg - @step / 2, 0) }

pub fn Reading.most(self) -> Int { @mg + @step / 2 }

// The total, for every choice of which scales rounded all the way up and which all the way down.
fn extreme_totals(readings: [Reading]) -> List<Int> {
  var totals: List<Int> = [0]
  for reading in readings {
    totals =
      totals.map(total => total + reading.least()) + totals.map(total => total + reading.most())
  }

  totals
}

pub data Weights { part: Int, whole: Int }

// Each extreme that one sample's true weights could be at. It can't gain weight in drying, so one
// weighing may stop at an end of the other's step.
pub fn extreme_dryings(dry: Reading, wet: Reading) -> List<Weights> {
  ends = [dry.least(), dry.most(), wet.least(), wet.most()]
  var extremes = List<Weights>()
  for part in ends.filter(weight => dry.least() <= weight <= dry.most()) {
    for whole in ends.filter(weight => wet.least() <= weight <= wet.most()) {
      if part <= whole { extremes.push_unique(Weights { part, whole }) }
    }
  }

  extremes
}

pub data Band { grade: Text, up_to: Int, deduct: Int }

// One measure's weighings and bands. The parts are what was sorted out, or left after drying. A
// dried part has the same position as its whole.
pub data Measure { name: Text, parts: List<Reading>, wholes: List<Reading>, bands: List<Band> }

pub fn Measure.share(self, part: Int, whole: Int) -> Ratio {
  possible_part = min(part, whole)
  Ratio(if @name == "moisture" { whole - possible_part } else { possible_part }, whole)
}

// The share in the range that's nearest to what the totals read.
pub fn Measure.as_read(self) -> Ratio {
  read_share = @share(@parts.sum(reading => reading.mg), @wholes.sum(reading => reading.mg))
  lowest = @range().0
  if read_share.compare(lowest) < 0 { lowest } else { read_share }
}

// The totals, for every choice of extremes.
fn Measure.extremes(self) -> List<Weights> {
  if @name == "contaminants" {
    return extreme_totals(@parts)
      .flat_map(part => extreme_totals(@wholes).map(whole => Weights { part, whole }))
  }

  var totals: List<Weights> = [Weights { part: 0, whole: 0 }]
  for i, wet in @wholes {
    totals = extreme_dryings(@parts[i], wet).flat_map(sample => {
      totals.map(total => {
        Weights { part: total.part + sample.part, whole: total.whole + sample.whole }
      })
    })
  }

  totals
}

// The lowest share and the highest.
pub fn Measure.range(self) -> (Ratio, Ratio) {
  var shares = @extremes().map(total => @share(total.part, total.whole))
  shares.sort_with((a, b) => a.compare(b) < 0)
  (shares[0], shares[shares.size - 1])
}

pub fn Measure.width(self) -> Ratio {
  (lowest, highest) = @range()
  highest.minus(lowest)
}

// None is a share that fails the contract.
pub fn Measure.band_of(self, share: Ratio) -> Band? {
  @bands.first_where(band => share.compare(Ratio(band.up_to, 1_000_000)) <= 0)
}

pub fn Measure.is_in_doubt(self) -> Bool { @possible_bands().size > 1 }

// A band for each grade and rate in the range. A band that's inside the range holds its own limit.
pub fn Measure.possible_bands(self) -> List<Band?> {
  (lowest, highest) = @range()
  inside = @bands
    .map(band => Ratio(band.up_to, 1_000_000))
    .filter(limit => lowest.compare(limit) < 0 and limit.compare(highest) < 0)
  var bands = (copy [lowest][..] + inside + [highest]).map(share => @band_of(share))
  bands.dedup_by(band => (band?.grade, band?.deduct))
  bands
}

pub data Paid { net: Int, contaminants: Int, moisture: Int, payable: Int }

// These take milligrams, and return kilograms.
pub fn net(loaded: Int, empty: Int) -> Int { (max(loaded - empty, 0) + 500_000) / 1_000_000 }

pub fn pay(loaded: Int, empty: Int, contaminant_band: Band, moisture_band: Band) -> Paid {
  load = net(loaded, empty)
  contaminants = load * contaminant_band.deduct / 1_000_000
  moisture = (load - contaminants) * moisture_band.deduct / 1_000_000
  Paid { net: load, contaminants, moisture, payable: load - contaminants - moisture }
}

pub data Case { loaded: Reading, empty: Reading, contaminants: Measure, moisture: Measure }

pub fn Case.measures(self) -> List<Measure> { [@contaminants, @moisture] }

pub fn Case.readings(self) -> List<Reading> {
  @measures().flat_map(measure => measure.wholes + measure.parts) + [@loaded, @empty]
}

// Whether there's a way that the scales could have rounded in which the load held its samples.
pub fn Case.holds_its_samples(self) -> Bool {
  @measures().all(measure => {
    extreme_totals(measure.wholes).any(weight => @empty.least() + weight <= @loaded.most())
  })
}

// What's paid at each extreme of the truck's weights in each possible grade. None is a rejection.
pub fn Case.outcomes(self) -> List<Paid?> {
  var outcomes = List<Paid?>()
  moisture_bands = @moisture.possible_bands()
  for dirt in @contaminants.possible_bands() {
    for water in moisture_bands {
      for loaded in extreme_totals([@loaded]) {
        for empty in extreme_totals([@empty]) {
          both = (dirt, water)
          outcomes.push(if both is (some(d), some(w)) { pay(loaded, empty, d, w) } else { none })
        }
      }
    }
  }

  outcomes
}
