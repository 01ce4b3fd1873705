// settle CONTRACT LOAD
//
// Reads the two files, and prints a ticket, a rejection or what leaves the load in doubt.
must only panic explicitly

import cli
import io
import system
import ./contract_file
import ./lines { Mistake }
import ./load_file
import ./report
import ./settlement { Verdict }

// Settles a load of wastepaper against a contract.
// Exits with 0 for a ticket, 1 for a rejection, 2 for bad input, and 3 for a grade or weight in
// doubt.
data Options {
  contract: cli.File,  // the contract's deduction bands, and any tolerance or minimum
  load: cli.File,      // the load's scales and weighings
}

Options is cli.Cli { contract as "CONTRACT", load as "LOAD" }

const bad_input: u8 = 2
const lost_output: u8 = 4

table exit_code(verdict: Verdict) -> u8 {
  :settled(_)           => 0
  :rejected             => 1
  :grade_in_doubt       => 3
  :weight_in_doubt(_)   => 3
  :net_load_in_doubt(_) => 3
  :needs_samples(_)     => bad_input
}

type Stop { code: u8, message: Text }

fn bad_file(file: cli.File, mistake: Mistake) -> Stop {
  place = if mistake.line is some(line) { "{file.text()}:{line}" } else { file.text() }
  Stop { code: bad_input, message: "{place}: {mistake.message}" }
}

fn read_file<T: Owned>(file: cli.File, parse: fn(Str) -> T fails Mistake) -> T {
  text = io.read_text(file.path()) catch e { fail Stop { code: bad_input, message: e.unquoted() } }
  parse(text) catch mistake { fail bad_file(file, mistake) }
}

fn run(options: Options) -> Verdict {
  contract = read_file(options.contract, contract_file.parse)
  load = read_file(options.load, load_file.parse)
  verdict = settlement.settle(contract, load)
  if verdict is :needs_samples(measure) {
    fail bad_file(options.load, load_file.ask_for_samples(measure))
  }

  io.with_stdout(print => print(report.text(contract, load, verdict))) catch e {
    fail Stop { code: lost_output, message: "the output is incomplete: {e}" }
  }

  verdict
}

fn main() -> u8 {
  options = cli.read<Options>("settle") catch e { return cli.report(e) }
  verdict = run(options) catch stop {
    return io.report(stop.code, "settle: {system.unquoted_line(stop.message)}")
  }

  exit_code(verdict)
}
