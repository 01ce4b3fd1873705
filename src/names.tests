// What a name may hold, and how it's printed.
import random
import server/scenarios
import ./case_files { contract_text, load_text }
import ./contract_file
import ./drawn
import ./excerpts { figure, words_after }
import ./file_texts { flat_contract, light_load, sample_lines, sorting_lines, truck_lines }
import ./lines { Mistake }
import ./load_file
import ./running { expect_refusal, expect_report, mistake_in, printed }

test "a minimum that has run into a grade's name is refused" with scenarios {
  expect_refusal(
    flat_contract.trim() + "minimum 5 t\n",
    light_load(),
    "contract:7: the name has 'minimum 5' in it, like an entry that needs its own line",
  )
}

test "a weighing that has run into another's name is refused" with scenarios {
  wp_4007 = truck_lines("WP-4007", "25160 kg") + sample_lines("930 g", "550 g", "489 g")
  load = each(light_load(), wp_4007)
  expect_refusal(
    flat_contract,
    load + "contaminant 20 g on bench film" + "contaminant 2 kg on bench\n",
    "load:11: the name has '2 kg on' in it, like an entry that needs its own line",
  )
}

test "the contract's name and each kind of band's are searched for each keyword" {
  sign = each("minimum 5", "tolerance 1%", "deduct 2nd")
  start = each(
    "contract",
    "moisture up to 1% deduct 0% grade",
    "contaminants up to 1% deduct 0% to 1% grade",
  )
  message = "the name has '{sign}' in it, like an entry that needs its own line"
  expect mistake_in("{start} {each("", "A ", "A")}{sign}", "") == Mistake { line: 1, message }
}

test "a keyword with no figure after it is part of a name" {
  name = each("minimum", "minimum of 5 t", "5 deduct", "deducts 2%", "tolerance B2")
  expect contract_file.parse(flat_contract.replace("Mixed paper", name)).name == name
}

test "the load's name and each weighing's are searched for any number and unit" {
  sign = "{each("5", "0.5", ".5", "1e3", "13,080", "2000000")} {each("mg", "g", "kg", "t")} on"
  start = each("load", "load A", "loaded 5 g on bench", "dry 5 g on bench A")
  message = "the name has '{sign}' in it, like an entry that needs its own line"
  expect mistake_in(flat_contract, "scale bench step 1 g\n{start} {sign}")
    == Mistake { line: 2, message }
}

test "less than a number, a unit and 'on' is part of a name" {
  name = each("20 kg bale", "5 bales on top", "B2 kg on top", "inf kg on top", "5 kg", "kg on")
  expect load_file.parse(light_load().replace("WP-3001", name)).name == name
}

// The file with its lines in a drawn order, once for each line ending that could go missing. Scales
// and bands keep their order, which matters.
fn with_each_ending_lost(file: Str, seed: Int) -> List<Text> {
  var rng = random.new(seed), entries = List<Text>()
  for line in file.lines() {
    is_free = line.words().first() is some("load" | "contract" | "tolerance" | "minimum")
    if not is_free { entries.push(line) }
  }

  for line in file.lines() {
    if not entries.has(line) { entries.insert(rng.between(0, entries.size), line) }
  }

  gap = if rng.chance(0.5) { "" } else { " " }
  List.filled_by(entries.size - 1, i => {
    entries[..i + 1].join("\n") + gap + entries[i + 1..].join("\n")
  })
}

test "no two entries of a contract can share a line unnoticed" (seed: Int) {
  case = drawn.case_with_minimum(seed)
  for contract in with_each_ending_lost(contract_text(case), seed) {
    expect mistake_in(contract, load_text(case)) is not none
  }
}

test "no two entries of a load can share a line unnoticed" (seed: Int) {
  case = drawn.case(seed)
  for load in with_each_ending_lost(load_text(case), seed) {
    expect mistake_in(contract_text(case), load) is not none
  }
}

test "two bands with one name are told apart by their limits" with scenarios {
  stdout = """
    GRADE IN DOUBT: NO TICKET
    Load      WP-3007
    Contract  Mixed paper

    Weighing      Reading  Scale    Step
    loaded       25160 kg  bridge  20 kg
    empty         7000 kg  bridge  20 kg
    sorted          50 kg  floor   100 g
    contaminant     930 g  bench     1 g
    wet              41 g  bench     1 g
    dry              36 g  bench     1 g

    Measure        As read   Lowest   Highest  Grade
    contaminants   1.8600%  1.8571%   1.8629%  fair
    moisture      12.1951%  9.8765%  14.4579%  dry or damp (up to 12%) or damp (up to 18%)

    Net load  18,160 kg

    The scales' steps put the payable weight between 16,356 kg and 17,817 kg.

    The grade for moisture is in doubt.
    The weighing most to blame is dry, on line 10.
    Its step of 1 g, on bench, makes 53% of the range.
    Replace the old sample with a new one, in the same weighings on the same scales.
      To halve the range: dry at least 85 g of wet paper in all.
      To decide the grade, if the load is truly as read: dry at least 980 g of wet paper in all.

    """
  contract = flat_contract.replace("grade wet", "grade damp")
  load = truck_lines("WP-3007", "25160 kg") + sample_lines("930 g", "41 g", "36 g")
  expect_report(contract, load, exit_code: 3, stdout)
}

test "it takes the larger sample to decide between two bands with one name" {
  contract = flat_contract.replace("grade wet", "grade damp")
  (wet, dry, title) = each(("88 g", "77 g", "GRADE IN DOUBT"), ("980 g", "860 g", "SETTLEMENT"))
  load = truck_lines("WP-3007", "25160 kg") + sample_lines("930 g", wet, dry)
  expect printed(contract, load).starts_with(title)
}

test "two bands with one name and one rate are one grade" with scenarios {
  load = truck_lines("WP-4006", "25160 kg") + sample_lines("0 g", "250 g", "220 g")
  stdout = """
    SETTLEMENT TICKET
    Load      WP-4006
    Contract  Mixed paper

    Weighing      Reading  Scale    Step
    loaded       25160 kg  bridge  20 kg
    empty         7000 kg  bridge  20 kg
    sorted          50 kg  floor   100 g
    contaminant       0 g  bench     1 g
    wet             250 g  bench     1 g
    dry             220 g  bench     1 g

    Measure        As read    Lowest   Highest  Grade
    contaminants   0.0000%   0.0000%   0.0011%  clean
    moisture      12.0000%  11.6232%  12.3753%  damp

    Net load           18,160 kg
    Less contaminants       0 kg  0% of 18,160 kg
    Less moisture         363 kg  2% of 18,160 kg
    Payable            17,797 kg  17.797 t

    The scales' steps put the payable weight between 17,778 kg and 17,817 kg.

    """
  contract = flat_contract.replace("8% grade wet", "2% grade damp")
  expect_report(contract, load, exit_code: 0, stdout)
}

test "a band that's named 'rejected' is refused" with scenarios {
  expect_refusal(
    flat_contract.replace("grade damp", "grade rejected"),
    light_load(),
    "contract:6: a grade can't be named 'rejected', as a load in its band is accepted",
  )
}

test "a grade's name may have that word among others" {
  name = each("not rejected", "rejected once", "rejecteds")
  expect mistake_in(flat_contract.replace("damp", name), light_load()) is none
}

type Name = damp | wet | rejected | shouted

fn Name.text(self) -> Text {
  if self == :shouted { "REJECTed" } else { @name }
}

// Each band has its own rate. The load's moisture could be from 9.9% to 14.5%, so it could be in
// any of them, or fail the contract.
test "no two things that a load could be graded look alike" (names: [Name; 4], slides: [Bool; 4]) {
  var contract = "contract A\ncontaminants up to 5% deduct 0% grade fair\n"
  for i, name in names {
    rate = if slides[i] { "{i}% to {i + 1}%" } else { "{i}.5%" }
    contract.add("moisture up to {10 + i}% deduct {rate} grade {name.text()}\n")
  }

  load = truck_lines("A", "25160 kg") + sample_lines("930 g", "41 g", "36 g")
  if names.any(name => name is :rejected | :shouted) {
    expect mistake_in(contract, load) is not none
    return
  }

  row = words_after(printed(contract, load), "moisture ") else panic("moisture has a row")
  grades = row[3..].join(" ").split_text(" or ").map(grade => Text(grade))
  expect (grades.size, Set.of(grades).size) == (5, 5)
}

test "a pasted Hebrew name keeps its mark of direction, and a comment may have one" with scenarios {
  stdout = """
    LOAD REJECTED
    Load      WP-3006, \u{5e6}\u{5e4}\u{5d5}\u{5df}\u{200f}
    Contract  Mixed paper

    Weighing      Reading  Scale    Step
    loaded       25160 kg  bridge  20 kg
    empty         7000 kg  bridge  20 kg
    sorted          50 kg  floor   100 g
    contaminant      5 kg  bench     1 g

    Measure        As read   Lowest   Highest  Grade
    contaminants  10.0000%  9.9890%  10.0111%  rejected

    Net load       18,160 kg
    Less rejected  18,160 kg
    Payable             0 kg

    The whole range of contaminants is above the contract's limit of 5%.

    """
  name = "\u{5e6}\u{5e4}\u{5d5}\u{5df}\u{200f}"
  load = "# {name}\n" + truck_lines("WP-3006, {name}", "25160 kg") + sorting_lines("5000 g")
  expect_report(flat_contract, load, exit_code: 1, stdout)
}

// Puts the character at each place in each of the file's lines. `print` runs the changed file.
fn check_each_place(file: Str, keyword: Str, unseen: Str, print: fn(Str) -> Text fails Mistake) {
  is_mark = unseen is "\u{200e}" | "\u{200f}"
  lines = file.lines().map(line => Text(line))
  for index, line in lines {
    for at in 0..=line.size {
      var changed = copy lines
      changed[index].insert(at, unseen)
      is_in_comment = line[..at].starts_with("#")
      is_in_name = line[..at].starts_with("{keyword} ")
      is_allowed = is_mark and (is_in_comment or is_in_name)
      output = print(changed.join("\n")) catch mistake {
        expect not is_allowed
        expect mistake == Mistake { line: index + 1, message: "the line has a control character" }
        continue
      }

      expect is_allowed and output.replace(unseen, "") == print(file)
      expect output.contains("  {changed[index].cut(' ').1 else ""}\n") == is_in_name
    }
  }
}

test "the two marks are allowed just in comments and a file's own name, and their like nowhere" {
  unseen = each("\u{200e}", "\u{200f}", "\u{61c}", "\u{202e}", "\u{2067}", "\u{1b}")
  contract = "# Terms\n{flat_contract}tolerance 1%\nminimum 1 t\n"
  load = "# Gate two\n{light_load()}contaminant 20 g on bench film\n"
  check_each_place(contract, "contract", unseen, changed => printed(changed, load))
  check_each_place(load, "load", unseen, changed => printed(contract, changed))
}

test "a mark can't hide an entry that has run into a name" {
  mark = each("\u{200e}", "\u{200f}")
  term = each("minimum{mark} 5 t", "minimum {mark}5 t", "minimum {mark} 5 t")
  expect mistake_in("contract A{term}", "")?.message
    == "the name has 'minimum 5' in it, like an entry that needs its own line"
  expect mistake_in(flat_contract, "load Awet {mark}250 g{mark} on bench")?.message
    == "the name has '250 g on' in it, like an entry that needs its own line"
}
