import ./file_texts { settled_example }
import ./fixtures
import ./load { SampledLoad }

// The mistake in the example after one change to its text.
fn mistake_after(before: Str, after: Str) -> Text {
  _ = parse(settled_example.replace(before, after)) catch Mistake { line, message } {
    return "{line else 0}: {message}"
  }

  "no mistake"
}

test "the example's samples are pooled" {
  load = SampledLoad.of(parse(settled_example)) else panic("the example has both measures")
  expect (load.name, load.truck.net()) == ("WP-1042, Northside Recycling", 18_160)
  expect load.contaminants().whole.reading == fixtures.mass("50 kg")
  expect load.contaminants().part.reading == fixtures.mass("930 g")
  expect load.moisture().whole.reading == fixtures.mass("550 g")
  expect load.moisture().part.reading == fixtures.mass("489 g")

  rear = load.moisture().part.weighings[1]
  expect (rear.label, rear.line, rear.scale.name) == ("dry (rear bale)", 17, "bench")
}

test "no kind of entry can be left out, but with the rest of its measure" {
  keyword = each("load", "loaded", "empty", "sorted", "contaminant")
  expect mistake_after("{keyword} ", "# ") == "0: there's no '{keyword}' line"
  expect parse(settled_example.cut_text("wet").0) == Load { ..parse(settled_example), dried: none }
}

test "what can be given only once is refused the second time" {
  expect mistake_after("empty", "loaded") == "8: there's already a 'loaded' line"
  expect mistake_after("scale floor", "scale bridge") == "4: there's already a scale named 'bridge'"
  expect mistake_after("rear", "front")
    == "16: wet (front bale) comes twice, so give each sample its own name"
}

test "a line that can't be read is named" {
  expect mistake_after("empty", "tare").starts_with("8: expected 'load NAME', 'scale', ")
  expect mistake_after("step 20", "20") == "3: expected a scale, as in 'scale bridge step 20 kg'"
  expect mistake_after("13080 kg", "13080kg")
    == "8: expected a weighing, as in 'empty 20 kg on SCALE'"
  expect mistake_after("13080", "13,080")
    == "8: '13,080 kg' isn't a weight in mg, g, kg or t, from 0 to 1000000 t by 0.01 mg"
  expect mistake_after("on floor", "on hook") == "10: no scale named 'hook' comes before this line"
}

test "a reading has to be one that its scale can show" {
  expect mistake_after("step 20", "step 0") == "3: a step can't be zero"
  expect mistake_after("31240", "31245")
    == "7: bridge reads in steps of 20 kg, so it can't show 31245 kg"
}

test "each moisture sample is weighed both wet and dry" {
  expect mistake_after("dry          266", "#")
    == "16: wet (rear bale) has no 'dry' line with the same name"
  expect mistake_after("wet          300", "#")
    == "17: dry (rear bale) has no 'wet' line with the same name"
}

test "readings that can't be true are refused" {
  expect mistake_after("31240", "13080") == "7: loaded has to weigh more than empty"
  expect mistake_after("50 kg", "0 kg") == "10: sorted has to weigh more than zero"
  expect mistake_after("250 g", "0 g") == "14: wet (front bale) has to weigh more than zero"
  expect mistake_after("223 g", "0 g") == "15: dry (front bale) has to weigh more than zero"
  expect mistake_after("620 g", "620 kg")
    == "0: the contaminants weigh more than all that was sorted"

  // The other sample's loss would hide this in the totals.
  expect mistake_after("223 g", "252 g") == "15: dry (front bale) weighs more than it did wet"
}

test "weights beyond the arithmetic's range are refused" {
  expect mistake_after("31240 kg", "1000000 t") == "7: loaded could weigh over 1000000 t"
  expect mistake_after("50 kg", "1000000 t")
    == "0: the 'sorted' lines could weigh over 1000000 t in all"
  expect mistake_after("250 g", "1000000 t")
    == "0: the 'wet' or 'dry' lines could weigh over 1000000 t in all"
}

// An editor may show each of these as two lines.
test "a stray line ending can't hide a weighing in a name or a comment" {
  ending = each("\r", "\u{b}", "\u{c}", "\u{85}", "\u{2028}")
  expect mistake_after("film\n", "film{ending}") == "11: the line has a control character"
  expect mistake_after("film\n", "film\n# And then:{ending}")
    == "12: the line has a control character"
}

test "white space around a line is harmless" {
  expect parse(settled_example + "\u{a0}\n") == parse(settled_example)
  expect parse(settled_example.replace("\n", each("\r\r\n", "\t\n", "\n\u{c}")))
    == parse(settled_example)
}

test "a sample that could have weighed the same dry is accepted" {
  // Both could be 250.5 g.
  expect mistake_after("223 g", "251 g") == "no mistake"
}

test "a sample of zero is refused even beside a good one" {
  expect mistake_after("on floor\n", "on floor\nsorted 0 kg on floor\n")
    == "11: sorted has to weigh more than zero"
  expect mistake_after("300 g", "0 g") == "16: wet (rear bale) has to weigh more than zero"
  expect mistake_after("266 g", "0 g") == "17: dry (rear bale) has to weigh more than zero"
}

test "a contaminant may read zero, and a dry sample as little as one step" {
  expect mistake_after("620 g", "0 g") == "no mistake"
  expect mistake_after("223 g", "1 g") == "no mistake"
}

test "a sample that outweighs the whole load is refused" {
  expect mistake_after("50 kg", "50 t") == "0: the 'sorted' lines weigh more than the whole load"
  expect mistake_after("250 g", "250 t") == "0: the 'wet' lines weigh more than the whole load"
}

test "a load that may have been sorted whole is accepted" {
  // The load could be 18180 kg, and so could a reading of 18180 kg, but not one of 18180.1 kg.
  expect mistake_after("50 kg", "18180 kg") == "no mistake"
  expect mistake_after("50 kg", "18180.1 kg")
    == "0: the 'sorted' lines weigh more than the whole load"
}
