// A slow model of a load and its contract, which tries every way that the scales could have
// rounded. It shares no code with the program. Weights are in milligrams, and limits and rates are
// in parts per million.
import ./ratio { Ratio }

// The step is even. The name is the only one that's used with this keyword.
pub data Reading { keyword: Text, name: Text, mg: Int, step: Int }

// Rounds a weight to the scale's step.
pub fn Reading.new(keyword: Str, name: Str, weight: Int, step: Int) -> Reading {
  Reading { keyword, name, mg: (weight + step / 2) / step * step, step }
}

pub fn Reading.least(self) -> Int { max(@mg - @step / 2, 0) }

pub fn Reading.most(self) -> Int { @mg + @step / 2 }

// The total, for every choice of which scales rounded all the way up and which all the way down.
fn extreme_totals(readings: [Reading]) -> List<Int> {
  var totals: List<Int> = [0]
  for reading in readings {
    totals =
      totals.map(total => total + reading.least()) + totals.map(total => total + reading.most())
  }

  totals
}

pub data Weights { part: Int, whole: Int }

// Each extreme that one sample's true weights could be at. It can't gain weight in drying, so one
// weighing may stop at an end of the other's step.
pub fn extreme_dryings(dry: Reading, wet: Reading) -> List<Weights> {
  ends = [dry.least(), dry.most(), wet.least(), wet.most()]
  var extremes = List<Weights>()
  for part in ends.filter(weight => dry.least() <= weight <= dry.most()) {
    for whole in ends.filter(weight => wet.least() <= weight <= wet.most()) {
      if part <= whole { extremes.push_unique(Weights { part, whole }) }
    }
  }

  extremes
}

pub data Band { grade: Text, up_to: Int, deduct: Int, slides_to: Int? = none }

// One measure's weighings and bands. The parts are what was sorted out, or left after drying. A
// dried part has the same position as its whole.
pub data Measure { name: Text, parts: List<Reading>, wholes: List<Reading>, bands: List<Band> }

pub fn Measure.share(self, part: Int, whole: Int) -> Ratio {
  possible_part = min(part, whole)
  Ratio(if @name == "moisture" { whole - possible_part } else { possible_part }, whole)
}

// The share in the range that's nearest to what the totals read.
pub fn Measure.as_read(self) -> Ratio {
  read_share = @share(@parts.sum(reading => reading.mg), @wholes.sum(reading => reading.mg))
  lowest = @range().0
  if read_share.compare(lowest) < 0 { lowest } else { read_share }
}

// The totals, for every choice of extremes.
fn Measure.extremes(self) -> List<Weights> {
  if @name == "contaminants" {
    return extreme_totals(@parts)
      .flat_map(part => extreme_totals(@wholes).map(whole => Weights { part, whole }))
  }

  var totals: List<Weights> = [Weights { part: 0, whole: 0 }]
  for i, wet in @wholes {
    totals = extreme_dryings(@parts[i], wet).flat_map(sample => {
      totals.map(total => {
        Weights { part: total.part + sample.part, whole: total.whole + sample.whole }
      })
    })
  }

  totals
}

// The lowest share and the highest.
pub fn Measure.range(self) -> (Ratio, Ratio) {
  var shares = @extremes().map(total => @share(total.part, total.whole))
  shares.sort_with((a, b) => a.compare(b) < 0)
  (shares[0], shares[shares.size - 1])
}

pub fn Measure.width(self) -> Ratio {
  (lowest, highest) = @range()
  highest.minus(lowest)
}

// None is a share that fails the contract.
pub fn Measure.band_of(self, share: Ratio) -> Band? {
  @bands.first_where(band => share.compare(Ratio(band.up_to, 1_000_000)) <= 0)
}

// A sliding rate is the average of its two ends, each weighted by how near the share is to it.
pub fn Measure.rate_of(self, share: Ratio) -> Int? {
  band = try @band_of(share)
  top = band.slides_to else return band.deduct
  start = @bands.last_where(other => other.up_to < band.up_to)?.up_to else 0
  along = share.minus(Ratio(start, 1_000_000)).over(Ratio(band.up_to - start, 1_000_000))
  Ratio(top).times(along).plus(Ratio(band.deduct).times(Ratio(1).minus(along))).round(:floor)
}

pub fn Measure.is_in_doubt(self) -> Bool { @possible_bands().size > 1 }

// A share for each band in the range. A band that's inside the range holds its own limit.
fn Measure.possible_shares(self) -> List<Ratio> {
  (lowest, highest) = @range()
  inside = @bands
    .map(band => Ratio(band.up_to, 1_000_000))
    .filter(limit => lowest.compare(limit) < 0 and limit.compare(highest) < 0)
  copy [lowest][..] + inside + [highest]
}

// Each sliding band in the range, and a flat one for each other grade and rate.
pub fn Measure.possible_bands(self) -> List<Band?> {
  var bands = @possible_shares().map(share => @band_of(share))
  bands.dedup_by(band => (band?.grade, band?.deduct, band?.slides_to))
  bands
}

pub data Paid { net: Int, contaminants: Int, moisture: Int, payable: Int }

// These take milligrams, and return kilograms.
fn net(loaded: Int, empty: Int) -> Int { (max(loaded - empty, 0) + 500_000) / 1_000_000 }

pub fn pay(loaded: Int, empty: Int, contaminant_rate: Int, moisture_rate: Int) -> Paid {
  load = net(loaded, empty)
  contaminants = load * contaminant_rate / 1_000_000
  moisture = (load - contaminants) * moisture_rate / 1_000_000
  Paid { net: load, contaminants, moisture, payable: load - contaminants - moisture }
}

pub data Case {
  loaded: Reading,
  empty: Reading,
  contaminants: Measure,
  moisture: Measure,
  tolerance: Int? = none,
  minimum: Int? = none,  // in kilograms
}

pub fn Case.is_under_minimum(self, kilograms: Int) -> Bool { kilograms < (@minimum else 0) }

pub fn Case.net_as_read(self) -> Int { net(@loaded.mg, @empty.mg) }

// The net load at each extreme of the truck's weights, from least to most.
pub fn Case.nets(self) -> List<Int> {
  @loaded.weights(true)
    .flat_map(loaded => @empty.weights(true).map(empty => net(loaded, empty)))
    .sorted()
}

pub fn Case.measures(self) -> List<Measure> { [@contaminants, @moisture] }

pub fn Case.readings(self) -> List<Reading> {
  @measures().flat_map(measure => measure.wholes + measure.parts) + [@loaded, @empty]
}

// Whether there's a way that the scales could have rounded in which the load held its samples.
pub fn Case.holds_its_samples(self) -> Bool {
  @measures().all(measure => {
    extreme_totals(measure.wholes).any(weight => @empty.least() + weight <= @loaded.most())
  })
}

// Which of the three are tried all through their ranges. The others stay as read.
pub data Varied { truck: Bool = false, contaminants: Bool = false, moisture: Bool = false }

fn Measure.rates(self, is_varied: Bool) -> List<Int?> {
  if not is_varied { return [@rate_of(@as_read())] }
  @possible_shares().map(share => @rate_of(share))
}

fn Reading.weights(self, is_varied: Bool) -> List<Int> {
  if is_varied { [@least(), @most()] } else { [@mg] }
}

// What's paid at each extreme of the truck's weights at each possible share. None is a rejection.
pub fn Case.outcomes_of(self, varied: Varied) -> List<Paid?> {
  var outcomes = List<Paid?>()
  moisture_rates = @moisture.rates(varied.moisture)
  for dirt in @contaminants.rates(varied.contaminants) {
    for water in moisture_rates {
      for loaded in @loaded.weights(varied.truck) {
        for empty in @empty.weights(varied.truck) {
          outcomes.push(match (dirt, water) {
            (some(d), some(w)) if not @is_under_minimum(net(loaded, empty)) =>
              pay(loaded, empty, d, w)
            else => none
          })
        }
      }
    }
  }

  outcomes
}

pub fn Case.outcomes(self) -> List<Paid?> {
  @outcomes_of(Varied { truck: true, contaminants: true, moisture: true })
}

pub fn Case.payable_as_read(self) -> Int { @outcomes_of(Varied {})[0]?.payable else 0 }

// The most that a ticket as read could be out by, in kilograms.
pub fn Case.worst_error_of(self, varied: Varied) -> Int {
  as_read = @payable_as_read()
  @outcomes_of(varied).map(paid => ((paid?.payable else 0) - as_read).abs()).max()
    else panic("there are some")
}

pub fn Case.worst_error(self) -> Int {
  @worst_error_of(Varied { truck: true, contaminants: true, moisture: true })
}

// How far the payable weight moves.
pub fn Case.doubt(self, varied: Varied) -> Int {
  payables = @outcomes_of(varied).map(paid => paid?.payable else 0).sorted()
  payables[payables.size - 1] - payables[0]
}
