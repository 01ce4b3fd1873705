import ./running { printed }

// A contract, and a load in doubt. Each word in capitals is a name, and one is made `size` long.
fn files_with(long_name: Str, size: Size, rows: Size) -> (Text, Text) {
  contract = """
    contract CONTRACT
    contaminants up to 1% deduct 0% grade GRADE
    contaminants up to 50% deduct 5% grade dirty
    moisture up to 50% deduct 0% grade dry

    """
  load = """
    load LOAD
    scale s step 1 g
    scale SCALE step 10 g
    loaded 30 t on s TRUCK
    empty 10 t on s
    sorted 50 kg on s
    contaminant 500 g on SCALE FOUND
    wet 250 g on s SAMPLE
    dry 220 g on s SAMPLE

    """
  name = "é".repeat(size)
  (
    contract.replace(long_name, name),
    load.replace(long_name, name) + "contaminant 0 g on s\n".repeat(rows),
  )
}

test "the output stays in proportion to the files, whichever name is long" (size: u16, rows: u8) {
  long_name = each("CONTRACT", "GRADE", "LOAD", "SCALE", "TRUCK", "FOUND", "SAMPLE")
  (contract, load) = files_with(long_name, Int(size) + 1, rows)
  expect printed(contract, load).size <= 15 * (contract.size + load.size)
}
