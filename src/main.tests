// These tests run the real main on a simulated machine.
import server/scenarios { CommandResult, run_command, start_command, write_file }

const contract_text: Str = embed "../examples/contract.txt"
const settled: Str = embed "../examples/settled.txt"
const settled_output: Str = embed "../examples/settled.out"
const in_doubt: Str = embed "../examples/in-doubt.txt"

fn with_load(load: Str, scene: fn()) {
  scenarios.run(main, autostart: false, files: [("contract", contract_text), ("load", load)], scene)
}

test "a load with a sure grade gets a ticket" with scenarios {
  with_load(settled, () => {
    expect run_command("contract load") == CommandResult { stdout: settled_output }
  })
}

test "a load in doubt gets a payable range, and no ticket" with scenarios {
  with_load(in_doubt, () => {
    run = run_command("contract load")
    expect (run.exit_code, run.stderr) == (3, "")
    expect run.stdout.starts_with("GRADE IN DOUBT: NO TICKET\n")
    expect run.stdout.contains("moisture      11.6000%  10.5050%  12.6733%  damp or wet\n")
    expect run.stdout.contains("between 15,548 kg and 16,602 kg.\n")
  })
}

test "each measure in doubt names its own weighing" with scenarios {
  with_load(settled.replace("620 g", "190 g").replace("223 g", "218 g"), () => {
    output = run_command("contract load").stdout
    expect output.contains("""
      The grade for contaminants is in doubt.
      The weighing most to blame is sorted, on line 10.
      Its step of 100 g, on floor, makes 33% of the range. 2 other weighings each add as much.
      """)
    expect output.contains("""
      The grade for moisture is in doubt.
      The weighing most to blame is dry (front bale), on line 15.
      Its step of 1 g, on bench, makes 27% of the range. One other weighing adds as much.
      """)
  })
}

test "a rejection deducts the whole load, and says why" with scenarios {
  with_load(in_doubt.replace("221 g", "190 g"), () => {
    run = run_command("contract load")
    expect (run.exit_code, run.stderr) == (1, "")
    expect run.stdout.starts_with("LOAD REJECTED\n")
    expect run.stdout.ends_with("""
      moisture      24.0000%  23.0303%  24.9505%  rejected

      Net load       16,920 kg
      Less rejected  16,920 kg
      Payable             0 kg

      The whole range of moisture is above the contract's limit of 18%.

      """)
  })
}

fn refusal(message: Str) -> CommandResult {
  CommandResult { exit_code: 2, stderr: "settle: {message}\n" }
}

test "bad input is refused with its file and line, and prints no verdict" with scenarios {
  with_load(settled.replace("31240", "31245"), () => {
    expect run_command("contract load")
      == refusal("load:7: bridge reads in steps of 20 kg, so it can't show 31245 kg")
    expect run_command("contract absent") == refusal("absent: no such file or folder")
    write_file("blank", "")
    expect run_command("blank load") == refusal("blank: there's no 'contract' line")
  })
}

test "the command takes a contract and a load" with scenarios {
  with_load(settled, () => {
    expect run_command("--help").stdout.contains("CONTRACT LOAD")
    expect run_command("contract").exit_code == 2
  })
}

test "a reader that goes away ends the command with 141" with scenarios {
  with_load(settled, () => {
    process = start_command("contract load")
    process.close_output()
    expect process.wait_for_exit(1m) == 141
  })
}
