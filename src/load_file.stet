// Reads a load's file, which README.md describes, and refuses readings that can't be true.
import ./assay { Assay, Measure }
import ./drying { Drying }
import ./lines { Line, Mistake, missing }
import ./load { Load, Truck }
import ./units { Mass, mass_text, max_mass }
import ./weighing { Scale, Step, Total, Weighing }

// The entries that have been read so far. A sample's name pairs its wet and dry weighings.
type Entries {
  name: Text? = none,
  scales: Map<Text, Scale> = Map(),
  loaded: Weighing? = none,
  empty: Weighing? = none,
  wet: Map<Text, Weighing> = Map(),
  dry: Map<Text, Weighing> = Map(),
  sorted: List<Weighing> = [],
  contaminants: List<Weighing> = [],
}

pub fn parse(text: Str) -> Load {
  var entries = Entries {}
  for line in lines.split(text, name_keyword: "load") { entries.add(line) }
  name = entries.name else fail missing("load")
  truck = entries.truck()
  sorted = entries.contaminant_assay()
  dried = entries.moisture_assay()
  if sorted is some(assay) and not truck.could_hold(assay) { fail heavier_than_the_load("sorted") }
  if dried is some(assay) and not truck.could_hold(assay) { fail heavier_than_the_load("wet") }
  Load { name, truck, sorted, dried }
}

// Asks for the first kind of line that the measure's samples need.
pub fn ask_for_samples(measure: Measure) -> Mistake {
  missing(match measure {
    :contaminants => "sorted"
    :moisture => "wet"
  })
}

fn heavier_than_the_load(keyword: Str) -> Mistake {
  Mistake { message: "the '{keyword}' lines weigh more than the whole load" }
}

fn Entries.add(edit self, line: Line) {
  match line.words {
    ["load", _, ..] => line.set_once(edit @name, line.name(1, sign_of_weighing))
    ["scale", ..] => @add_scale(line)
    ["loaded", ..] => line.set_once(edit @loaded, @weighing(line))
    ["empty", ..] => line.set_once(edit @empty, @weighing(line))
    ["wet", ..] => add_sample(edit @wet, @named_weighing(line))
    ["dry", ..] => add_sample(edit @dry, @named_weighing(line))
    ["sorted", ..] => @sorted.push(@weighing(line))
    ["contaminant", ..] => @contaminants.push(@weighing(line))
    else => fail line.mistake(
      "expected 'load NAME', 'scale', 'loaded', 'empty', 'wet', 'dry', 'sorted' or 'contaminant'"
    )
  }
}

fn Entries.add_scale(edit self, line: Line) {
  [_, name, "step", number, unit] =
    line.words else fail line.mistake("expected a scale, as in 'scale bridge step 20 kg'")
  if @scales.has(name) { fail line.mistake("there's already a scale named '{name}'") }
  step = Step.of(mass(line, number, unit)) else fail line.mistake("a step can't be zero")
  @scales[name] = Scale { name, step }
}

// Finds a number, a unit and "on" at the start of the words. The number needn't be one that a
// weighing may have, since a mistyped weighing is lost just the same.
fn sign_of_weighing(words: [Text]) -> Text? {
  [number, unit, "on", ..] = words else return none
  is_number = number.bytes.any(c => c.is_digit()) and number.replace(",", "").to_float() is not none
  if is_number and units.is_unit(unit) { "{number} {unit} on" } else { none }
}

// The name is empty if the line gives none.
type NamedWeighing { name: Text, weighing: Weighing }

fn Entries.weighing(self, line: Line) -> Weighing { @named_weighing(line).weighing }

fn Entries.named_weighing(self, line: Line) -> NamedWeighing {
  [keyword, number, unit, "on", scale_name, ..] =
    line.words else fail line.mistake("expected a weighing, as in '{line.words[0]} 20 kg on SCALE'")
  reading = mass(line, number, unit)
  scale = @scales.get(scale_name)
    else fail line.mistake("no scale named '{scale_name}' comes before this line")

  // Either the reading or the step is mistyped, and the bounds would be wrong.
  if reading % scale.step != 0 {
    fail line.mistake(
      "{scale.name} reads in steps of {mass_text(scale.step)}, "
        + "so it can't show {mass_text(reading)}"
    )
  }

  name = line.name(5, sign_of_weighing)
  label = if name.is_empty() { keyword } else { "{keyword} ({name})" }
  NamedWeighing { name, weighing: Weighing { label, line: line.number, reading, scale } }
}

fn mass(line: Line, number: Str, unit: Str) -> Mass {
  units.parse_mass(number, unit) else fail line.mistake(
    "'{number} {unit}' isn't a weight in mg, g, kg or t, from 0 to 1000000 t by 0.01 mg"
  )
}

fn add_sample(edit samples: Map<Text, Weighing>, take sample: NamedWeighing) {
  NamedWeighing { name, weighing } = take sample
  if samples.has(name) {
    fail mistake_in(weighing, "comes twice, so give each sample its own name")
  }

  samples[name] = weighing
}

fn mistake_in(weighing: Weighing, message: Str) -> Mistake {
  Mistake { line: weighing.line, message: "{weighing.label} {message}" }
}

fn Entries.truck(self) -> Truck {
  loaded = @loaded else fail missing("loaded")
  empty = @empty else fail missing("empty")
  if loaded.reading <= empty.reading { fail mistake_in(loaded, "has to weigh more than empty") }
  if loaded.high() > max_mass { fail mistake_in(loaded, "could weigh over 1000000 t") }
  Truck { loaded, empty }
}

// Returns none if the file has none of this measure's lines.
fn Entries.contaminant_assay(self) -> Assay? {
  claim if succeeds and result is some(found) { found.measure == :contaminants }

  if @sorted.is_empty() and @contaminants.is_empty() { return none }
  for sample in @sorted { refuse_zero(sample) }
  whole = total("sorted", @sorted)
  Assay.of_contaminants(total("contaminant", @contaminants), whole)
    else fail Mistake { message: "the contaminants weigh more than all that was sorted" }
}

// Returns none if the file has none of this measure's lines.
fn Entries.moisture_assay(self) -> Assay? {
  claim if succeeds and result is some(dried) { dried.measure == :moisture }

  for name, dry in @dry {
    if not @wet.has(name) { fail mistake_in(dry, "has no 'wet' line with the same name") }
  }

  var dryings = List<Drying>()
  for name, wet in @wet {
    refuse_zero(wet)
    dry = @dry.get(name) else fail mistake_in(wet, "has no 'dry' line with the same name")
    refuse_zero(dry)
    if dry.low() > wet.high() { fail mistake_in(dry, "weighs more than it did wet") }
    dryings.push(Drying { wet, dry })
  }

  if dryings.is_empty() { return none }
  Assay.of_moisture(dryings)
    else fail Mistake { message: "the 'wet' or 'dry' lines could weigh over 1000000 t in all" }
}

fn refuse_zero(sample: Weighing) {
  if sample.low() == 0 { fail mistake_in(sample, "has to weigh more than zero") }
}

fn total(keyword: Str, weighings: [Weighing]) -> Total {
  claim if succeeds { result.weighings.size > 0 }

  if weighings.is_empty() { fail missing(keyword) }
  Total.of(weighings)
    else fail Mistake { message: "the '{keyword}' lines could weigh over 1000000 t in all" }
}
