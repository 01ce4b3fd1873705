// No extreme or damaged file may crash the program.
import tasks
import ./file_texts { example_contract, in_doubt_example }
import ./running { printed }

// From the smallest weight that can be entered to the largest.
table Extreme | text: Str {
  nothing     | "0 g"
  tiny        | "0.01 mg"
  gram        | "1 g"
  large       | "200000 t"
  larger      | "600000 t"
  limit       | "1000000 t"
}

test "extreme samples get a verdict or a refusal, and never a panic" {
  (whole, whole_step) = (each(Extreme.all).text, each(Extreme.all).text)
  (part, part_step) = (each(Extreme.all).text, each(Extreme.all).text)
  load = """
    load extreme
    scale bridge step 1 t
    scale w step {whole_step}
    scale p step {part_step}
    loaded 999999 t on bridge
    empty 0 t on bridge
    sorted {whole} on w
    contaminant {part} on p
    wet {whole} on w
    dry {part} on p
    """
  output = printed(example_contract, load) catch _ { return }
  expect output.contains("Net load") and output.contains("999,999,000 kg")
}

test "a damaged load gets a verdict or a refusal" (position: u16, new_byte: u8?) {
  var load = copy in_doubt_example.bytes
  index = Int(position) % load.size
  if new_byte is some(byte) { load[index] = byte } else { load.truncate(index) }
  _ = tasks.isolated(limits: tasks.Limits { cpu: :total(1s), memory: 1 << 28 }, () => {
    printed(example_contract, load.utf8_lossy()) catch mistake { mistake.message }
  })
}
