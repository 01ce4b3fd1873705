// Short ways to build values for tests. file_texts.tests has the text of files instead.
import ./assay { Assay }
import ./contract { Band, Bands, Contract }
import ./drying { Drying }
import ./load { Truck }
import ./units { Mass, Percentage }
import ./weighing { Scale, Step, Total, Weighing }

// Takes a number and a unit, such as "221.5 g".
pub fn mass(text: Str) -> Mass {
  (number, some(unit)) = text.cut(' ') else panic("a mass has a unit")
  units.parse_mass(number, unit) else panic("that's a mass")
}

pub fn weighed(reading: Str, step: Str, label: Str = "") -> Weighing {
  scale = Scale { name: "scale", step: Step.of(mass(step)) else panic("that's a step") }
  Weighing { label, line: 1, reading: mass(reading), scale }
}

pub fn total(weighings: [Weighing]) -> Total { Total.of(weighings) else panic("the total fits") }

pub fn pooled_assay(dryings: [Drying]) -> Assay {
  Assay.of_moisture(dryings) else panic("the totals fit")
}

pub fn moisture_assay(wet: Str, dry: Str, step: Str) -> Assay {
  pooled_assay([Drying { wet: weighed(wet, step, "wet"), dry: weighed(dry, step, "dry") }])
}

pub fn contaminant_assay(sample: Str, found: Str, step: Str) -> Assay {
  part = total([weighed(found, step, "contaminant")])
  Assay.of_contaminants(part, total([weighed(sample, step, "sorted")]))
    else panic("the contaminants came from the sample")
}

// Takes each band's grade, limit and deduction.
pub fn bands(rows: [(Str, Percentage, Percentage)]) -> Bands {
  var built = Bands()
  for (grade, up_to, deduct) in rows { built.add(Band { grade, up_to, deduct }) }
  built
}

pub fn mixed_paper() -> Contract {
  Contract {
    name: "Mixed paper",
    contaminants: bands([("clean", 1, 0), ("fair", 3, 2), ("dirty", 5, 5)]),
    moisture: bands([("dry", 10, 0), ("damp", 12, 2), ("wet", 18, 8)]),
  }
}

pub fn truck(loaded: Str, empty: Str, step: Str) -> Truck {
  Truck { loaded: weighed(loaded, step, "loaded"), empty: weighed(empty, step, "empty") }
}
