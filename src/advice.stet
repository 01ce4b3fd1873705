// The paragraphs that name a doubt, the weighing that's most to blame for it, and what to do.
import ./assay { Assay, Measure }
import ./coarseness
import ./contract { Bands, Contract }
import ./load { SampledLoad, Truck }
import ./resample { Advice }
import ./settlement
import ./units { Mass, mass_text }
import ./weighing { Weighing }

pub fn on_net_load(truck: Truck) -> Text {
  "The net load is in doubt.\n"
    + most_to_blame(truck.coarser())
    + "Weigh the truck on a finer scale.\n"
}

pub fn on_grade(contract: Contract, load: SampledLoad, measure: Measure) -> Text {
  proved require settlement.is_grade_in_doubt(contract, load, measure)

  bands = contract.bands(measure)
  samples = load.assay(measure)
  net = load.truck.net_reading()
  proof settlement.a_range_across_grades_has_some_width(bands, samples)
  "The grade for {measure.name} is in doubt.\n"
    + blame(samples)
    + halving(samples, net)
    + deciding(bands, samples, net)
}

// For a range that lies within one sliding band, so there's no grade to decide.
pub fn on_rate(load: SampledLoad, measure: Measure) -> Text {
  proved require load.assay(measure).has_some_width()

  samples = load.assay(measure)
  "The rate for {measure.name} is in doubt.\n"
    + blame(samples)
    + halving(samples, load.truck.net_reading())
}

fn most_to_blame(weighing: Weighing) -> Text {
  "The weighing most to blame is {weighing.label}, on line {weighing.line}.\n"
}

fn blame(samples: Assay) -> Text {
  proved require samples.has_some_width()

  coarsest = coarseness.coarsest(samples)
  weighing = coarsest.weighing
  ties = match coarsest.ties {
    0 => ""
    1 => " One other weighing adds as much."
    else => " {coarsest.ties} other weighings each add as much."
  }

  most_to_blame(weighing)
    + "Its step of {mass_text(weighing.scale.step)}, on {weighing.scale.name}, "
    + "makes {coarsest.percent_of_range}% of the range.{ties}\n"
}

fn halving(samples: Assay, net: Mass) -> Text {
  advice = new_sample(samples.measure, resample.to_halve(samples, net))
    else "it's already under 0.0003 points wide"
  "Replace the old sample with a new one, in the same weighings on the same scales.\n"
    + "  To halve the range: {advice}.\n"
}

fn deciding(bands: Bands, samples: Assay, net: Mass) -> Text {
  advice = new_sample(samples.measure, resample.to_decide(bands, samples, net))
    else "no sample is sure to, as it reads on a band's limit"
  "  To decide the grade, if the load is truly as read: {advice}.\n"
}

// Returns none if the aim is out of reach, which each aim explains in its own words.
fn new_sample(measure: Measure, advised: Advice) -> Text? {
  match advised {
    :weigh(weight) => match measure {
      :contaminants => "sort at least {mass_text(weight)} in all"
      :moisture => "dry at least {mass_text(weight)} of wet paper in all"
    }
    :finer_scales => "use finer scales, as these would need more than the load"
    :out_of_reach => none
  }
}
