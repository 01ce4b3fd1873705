// Runs everyday loads under the example contract, and compares their reports with the slow model.
import ./case_files { load_text }
import ./excerpts { title }
import ./file_texts { example_contract }
import ./report_checks { check_against_model }
import ./running { printed }
import ./slow_model { Band, Case, Measure, Reading }

type Few = Int where 0 <= it <= 9
type Many = Int where 0 <= it <= 60

// A load for examples/contract.txt. Moisture is 4% to 23% and contaminants are 0% to 6%, so that
// every verdict is common.
data Delivery { tonnes: Many, contaminants: [Many; 2], water: [Many; 2], coarseness: [Few; 8] }

fn Delivery.sample(self, keyword: Str, name: Str, grams: Int, scale: Size) -> Reading {
  Reading(keyword, name, grams * 1000, step: 2000 * (1 + @coarseness[scale]))
}

fn whole_percents(rows: [(Str, Int, Int)]) -> List<Band> {
  rows.map(((grade, up_to, deduct)) => {
    Band { grade, up_to: up_to * 10_000, deduct: deduct * 10_000 }
  })
}

fn Delivery.case(self) -> Case {
  bridge_step = 500_000 * (1 + @coarseness[0])
  Case {
    loaded: Reading("loaded", "", (9000 + @tonnes * 997) * bridge_step, bridge_step),
    empty: Reading("empty", "", 8000 * bridge_step, bridge_step),
    contaminants: Measure {
      name: "contaminants",
      wholes: [@sample("sorted", "", 2000, 1)],
      parts: [
        @sample("contaminant", "a", @contaminants[0], 2),
        @sample("contaminant", "b", @contaminants[1], 3),
      ],
      bands: whole_percents([("clean", 1, 0), ("fair", 3, 2), ("dirty", 5, 5)]),
    },
    moisture: Measure {
      name: "moisture",
      wholes: [@sample("wet", "a", 1000, 4), @sample("wet", "b", 1000, 6)],
      parts: [
        @sample("dry", "a", 960 - 3 * @water[0], 5),
        @sample("dry", "b", 960 - 3 * @water[1], 7),
      ],
      bands: whole_percents([("dry", 10, 0), ("damp", 12, 2), ("wet", 18, 8)]),
    },
  }
}

fn Delivery.checked_output(self) -> Text {
  case = @case()
  output = printed(example_contract, load_text(case))
  check_against_model(case, output)
  output
}

test "the verdict and its figures match the model" (delivery: Delivery) {
  _ = delivery.checked_output()
}

test "they match across every band's limit" {
  var titles = Set<Text>()
  for found in 0..=60 by 2 {
    for water in 0..=60 by 3 {
      delivery = Delivery {
        tonnes: 30,
        contaminants: [found, found],
        water: [water, water],
        coarseness: [9, 4, 0, 0, 1, 0, 1, 0],
      }

      titles.add(title(delivery.checked_output()))
    }
  }

  expect titles.size == 3
}
