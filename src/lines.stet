// What the contract's file and the load's have in common: one entry on each line, made of words.

// The line is none if the mistake is in no one line, as when an entry is missing.
pub data Mistake { line: Int? = none, message: Text }

pub data Line { number: Int, words: List<Text> } where words.size > 0

pub fn Line.mistake(self, message: Str) -> Mistake { Mistake { line: @number, message } }

// The words from `start` on, which make up a name. If the line's ending is missing, they take in
// the next entry too, so a name is refused if `sign_of_entry` finds one at any of its words.
pub fn Line.name(self, start: Size, sign_of_entry: fn([Text]) -> Text?) -> Text {
  require start <= @words.size

  for at in start..@words.size {
    if sign_of_entry(@words[at..]) is some(sign) {
      fail @mistake("the name has '{sign}' in it, like an entry that needs its own line")
    }
  }

  @words[start..].join(" ")
}

// Leaves out blank lines, and comments, which are lines that begin with #.
pub fn split(text: Str) -> List<Line> {
  var lines = List<Line>()
  for index, content in text.lines() {
    number = index + 1

    // Names are printed on the ticket, where such a character could hide or rewrite a figure. And
    // after a lone CR, what looks like the next entry would be lost in a name or a comment.
    if content.trim().char_list().any(c => c != '\t' and c.is_unsafe_to_print()) {
      fail Mistake { line: number, message: "the line has a control character" }
    }

    words = content.words().map(word => Text(word))
    if words.is_empty() or content.is_blank() or words[0].starts_with("#") { continue }
    lines.push(Line { number, words })
  }

  lines
}

// Fills a slot that only one line may fill.
pub fn Line.set_once<T>(self, edit slot: T?, take value: T) {
  if slot is not none { fail @mistake("there's already a '{@words[0]}' line") }
  slot = value
}

pub fn missing(keyword: Str) -> Mistake { Mistake { message: "there's no '{keyword}' line" } }
