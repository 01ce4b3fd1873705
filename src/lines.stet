// What the contract's file and the load's have in common: one entry on each line, made of words.

// The line is none if the mistake is in no one line, as when an entry is missing.
pub data Mistake { line: Int? = none, message: Text }

pub data Line { number: Int, words: List<Text> } where words.size > 0

pub fn Line.mistake(self, message: Str) -> Mistake { Mistake { line: @number, message } }

// The words from `start` on, which make up a name. If the line's ending is missing, they take in
// the next entry too, so a name is refused if `sign_of_entry` finds one at any of its words.
pub fn Line.name(self, start: Size, sign_of_entry: fn([Text]) -> Text?) -> Text {
  require start <= @words.size

  visible = @words[start..].map(word => without_marks(word)).filter(word => not word.is_empty())
  for at in 0..visible.size {
    if sign_of_entry(visible[at..]) is some(sign) {
      fail @mistake("the name has '{sign}' in it, like an entry that needs its own line")
    }
  }

  @words[start..].join(" ")
}

// Text that runs from right to left is often pasted with these invisible marks of direction.
fn is_mark(c: Char) -> Bool { c is '\u{200e}' | '\u{200f}' }

fn without_marks(word: Str) -> Text {
  var visible = ""
  for c in word.chars {
    if not is_mark(c) { visible.push_char(c) }
  }

  visible
}

// Leaves out blank lines and comments. The file's own name is on the line that begins with
// `name_keyword`.
pub fn split(text: Str, name_keyword: Str) -> List<Line> {
  var lines = List<Line>()
  for index, content in text.lines() {
    refuse_control_characters(content, index + 1, name_keyword)
    if entry(content, index + 1) is some(line) { lines.push(line) }
  }

  lines
}

// Returns none for a blank line or a comment.
fn entry(content: Str, number: Int) -> Line? {
  words = content.words().map(word => Text(word))
  if words.is_empty() or content.is_blank() or is_comment(content) { return none }
  Line { number, words }
}

fn first_word(content: Str) -> Str { content.words().first() else "" }

fn is_comment(content: Str) -> Bool { first_word(content).starts_with("#") }

// Names are printed on the ticket, where such a character could hide or rewrite a figure. And after
// a lone CR, what looks like the next entry would be lost in a name or a comment.
fn refuse_control_characters(content: Str, number: Int, name_keyword: Str) {
  // A mark can reorder the rest of a printed line, and neither of these shares one with a figure.
  allows_marks = is_comment(content) or first_word(content) == name_keyword
  for c in content.trim().chars {
    if c != '\t' and c.is_unsafe_to_print() and not (allows_marks and is_mark(c)) {
      fail Mistake { line: number, message: "the line has a control character" }
    }
  }
}

// Fills a slot that only one line may fill.
pub fn Line.set_once<T>(self, edit slot: T?, take value: T) {
  if slot is not none { fail @mistake("there's already a '{@words[0]}' line") }
  slot = value
}

pub fn missing(keyword: Str) -> Mistake { Mistake { message: "there's no '{keyword}' line" } }
