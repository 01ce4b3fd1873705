// Picks words, figures and paragraphs out of a printed report.

pub fn title(output: Str) -> Text { output.lines()[0] }

// The words after the label, on the last line that begins with it.
pub fn words_after(output: Str, label: Str) -> List<Text>? {
  lines = output.lines()
  line = try lines.last_where(line => line.starts_with(label))
  line[label.size..].words().map(word => Text(word))
}

// The kilograms on the ticket's line that has this label.
pub fn figure(output: Str, label: Str) -> Int? {
  (try words_after(output, label))[0].replace(",", "").to_int()
}

// The paragraph on this measure's doubt, or none if the output has none.
pub fn doubt_about(output: Str, measure: Str) -> Text? {
  paragraphs = output.split_text("\n\n")
  try paragraphs.first_where(text => {
    ["grade", "rate"].any(what => text.starts_with("The {what} for {measure} is in doubt."))
  })
}
