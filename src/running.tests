// The ways in which tests run the program on a contract's text and a load's.
import server/scenarios { CommandResult, run_command }
import ./contract_file
import ./lines { Mistake }
import ./load_file
import ./main
import ./report
import ./settlement

// The scene can run the real main on a simulated machine, where the files are named "contract" and
// "load".
pub fn with_files(contract: Str, load: Str, scene: fn()) {
  scenarios.run(main.main, autostart: false, files: [("contract", contract), ("load", load)], scene)
}

pub fn expect_report(contract: Str, load: Str, exit_code: u8, stdout: Str) {
  with_files(contract, load, () => {
    expect run_command("contract load") == CommandResult { exit_code, stdout }
  })
}

pub fn expect_refusal(contract: Str, load: Str, message: Str, args: Str = "contract load") {
  with_files(contract, load, () => {
    expect run_command(args) == CommandResult { exit_code: 2, stderr: "settle: {message}\n" }
  })
}

// Takes main's steps with no simulated machine, which is much quicker.
pub fn printed(contract: Str, load: Str) -> Text {
  terms = contract_file.parse(contract)
  weighed = load_file.parse(load)
  verdict = settlement.settle(terms, weighed)
  if verdict is :needs_samples(measure) { fail load_file.ask_for_samples(measure) }
  report.text(terms, weighed, verdict)
}

// Returns none if the files get a report.
pub fn mistake_in(contract: Str, load: Str) -> Mistake? {
  _ = printed(contract, load) catch mistake { return mistake }
  none
}
