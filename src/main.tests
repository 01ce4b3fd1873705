// These tests run the real main on a simulated machine.
import server/scenarios { run_command, start_command, write_file }
import ./file_texts {
  example_contract, in_doubt_example, sample_lines, settled_example, truck_lines,
}
import ./running { expect_refusal, expect_report, with_files }

const settled_output: Str = embed "../examples/settled.out"
const in_doubt_output: Str = embed "../examples/in-doubt.out"

test "a load with a sure grade gets a ticket" with scenarios {
  expect_report(example_contract, settled_example, exit_code: 0, settled_output)
}

test "a load in doubt gets a payable range and advice, and no ticket" with scenarios {
  expect_report(example_contract, in_doubt_example, exit_code: 3, in_doubt_output)
}

test "a sample of the advised size gets the ticket" with scenarios {
  load = in_doubt_example.replace("250 g", "1.4 kg").replace("221 g", "1238 g")
  with_files(example_contract, load, () => { expect run_command("contract load").exit_code == 0 })
}

test "a limit between two bands of the same grade and rate leaves no doubt" with scenarios {
  with_files(example_contract, in_doubt_example, () => {
    write_file("same", example_contract.replace("8%  grade wet", "2%  grade damp"))
    run = run_command("same load")
    expect run.exit_code == 0
    expect run.stdout.contains("12.6733%  damp\n") and run.stdout.contains("16,582 kg  16.582 t")

    write_file(
      "other",
      example_contract.replace("8%  grade wet", each("8%  grade damp", "2%  grade wet")),
    )
    expect run_command("other load").exit_code == 3
  })
}

// The load in doubt, with these moisture samples in place of its own.
fn with_samples(samples: [Str], scene: fn()) {
  load = "{in_doubt_example.cut_text("wet").0}scale hook step 50 g\n{samples.join("\n")}"
  with_files(example_contract, load, scene)
}

test "one sample can't hide another's water by gaining weight" with scenarios {
  // The first could have lost nothing, which leaves at least 149 g of water in 1240 g.
  first = ["wet 250 g on hook a", "dry 240 g on bench a"]
  with_samples(first + ["dry 850 g on bench b", "wet 1000 g on bench b"], () => {
    run = run_command("contract load")
    expect run.exit_code == 0
    expect run.stdout.contains("moisture      12.8000%  12.0161%  14.6218%  wet\n")
  })
}

test "nor can it save a load that surely fails" with scenarios {
  // The totals read 16.7%, but there's at least 239 g of water in 1240 g.
  first = ["wet 200 g on floor a", "dry 240 g on bench a"]
  with_samples(["dry 760 g on bench b"] + first + ["wet 1000 g on bench b"], () => {
    run = run_command("contract load")
    expect run.exit_code == 1
    expect run.stdout.contains("moisture      19.2742%  19.2741%  20.1120%  rejected\n")
  })
}

test "a coarse weighing isn't blamed for weights that its sample can't have had" with scenarios {
  // The first reads 200 g, but it truly weighed from 248.5 g to 250 g.
  first = ["wet 200 g on floor a", "dry 249 g on bench a"]
  with_samples(first + ["wet 1000 g on spring b", "dry 850 g on bench b"], () => {
    expect run_command("contract load").stdout.contains("""
      The weighing most to blame is wet (b), on line 17.
      Its step of 5 g, on spring, makes 57% of the range.
      """)
  })
}

test "the advice says when no sample will do" with scenarios {
  on_limit = in_doubt_example.replace("221 g", "220 g")
  with_files(example_contract, on_limit, () => {
    expect run_command("contract load").stdout.ends_with("""
        To halve the range: dry at least 520 g of wet paper in all.
        To decide the grade, if the load is truly as read: no sample is sure to, as it reads on a band's limit.

      """)

    write_file(
      "fine",
      on_limit.replace("step 5 g", "step 0.1 mg").replace("step 1 g", "step 0.1 mg"),
    )
    expect run_command("contract fine").stdout
      .contains("range: it's already under 0.0003 points wide.")

    write_file("coarse", in_doubt_example.replace("340 g     on bench", "0 kg on bridge"))
    expect run_command("contract coarse").stdout.contains("range: sort at least 210 kg in all.")

    write_file(
      "light",
      in_doubt_example.replace("340 g     on bench", "0 kg on bridge").replace("29860", "13000"),
    )
    expect run_command("contract light").stdout.contains("range: use finer scales, as these would")
  })
}

test "each measure in doubt names its own weighing" with scenarios {
  load = settled_example.replace("620 g", "190 g").replace("223 g", "218 g")
  with_files(example_contract, load, () => {
    output = run_command("contract load").stdout
    expect output.contains("""
      The grade for contaminants is in doubt.
      The weighing most to blame is sorted, on line 10.
      Its step of 100 g, on floor, makes 33% of the range. 2 other weighings each add as much.
      """)
    expect output.contains("""
      The grade for moisture is in doubt.
      The weighing most to blame is dry (front bale), on line 15.
      Its step of 1 g, on bench, makes 27% of the range. One other weighing adds as much.
      """)
  })
}

test "a rejection deducts the whole load, and says why" with scenarios {
  with_files(example_contract, in_doubt_example.replace("221 g", "190 g"), () => {
    run = run_command("contract load")
    expect (run.exit_code, run.stderr) == (1, "")
    expect run.stdout.starts_with("LOAD REJECTED\n")
    expect run.stdout.ends_with("""
      moisture      24.0000%  23.0303%  24.9505%  rejected

      Net load       16,920 kg
      Less rejected  16,920 kg
      Payable             0 kg

      The whole range of moisture is above the contract's limit of 18%.

      """)
  })
}

test "bad input is refused with its file and line, and prints no verdict" with scenarios {
  off_step = "load:7: bridge reads in steps of 20 kg, so it can't show 31245 kg"
  expect_refusal(example_contract, settled_example.replace("31240", "31245"), off_step)
  no_file = "absent: no such file or folder"
  expect_refusal(example_contract, settled_example, no_file, args: "contract absent")

  // A file goes by its own name, and not by its place on the command line.
  expect_refusal(example_contract, "", "load: there's no 'contract' line", args: "load contract")
}

test "a sample that reads nothing when dry is a slip, and doesn't reject the load" with scenarios {
  load = truck_lines("WP-3002", "23920 kg") + sample_lines("930 g", "250 g", "0 g")
  expect_refusal(example_contract, load, "load:10: dry has to weigh more than zero")
}

test "the command takes a contract and a load" with scenarios {
  with_files(example_contract, settled_example, () => {
    expect run_command("--help").stdout.contains("CONTRACT LOAD")
    expect run_command("contract").exit_code == 2
  })
}

test "a reader that goes away ends the command with 141" with scenarios {
  with_files(example_contract, settled_example, () => {
    process = start_command("contract load")
    process.close_output()
    expect process.wait_for_exit(1m) == 141
  })
}

test "one very long name doesn't pad every row to its width" with scenarios {
  long = "contaminant 0 g on bench {"x".repeat(10_000)}\n"
  load = settled_example + long + "contaminant 0 g on bench\n".repeat(100)
  with_files(example_contract, load, () => {
    run = run_command("contract load")
    expect run.exit_code == 0 and run.stdout.size < 100_000
  })
}
