// SVG doesn't wrap text, so this breaks it between words.
pub fn wrap(text: Str, width: Int) -> List<Text> {
  var lines = List<Text>()
  for word in text.split(' ') {
    if lines.last() is some(line) and line.char_count() + 1 + word.char_count() <= width {
      lines[lines.size - 1].add(" {word}")
    } else {
      lines.push(word)
    }
  }

  lines
}

expect wrap("Permit for a Shed", 10) == ["Permit for", "a Shed"]
expect wrap("Permit for a Shed", 17) == ["Permit for a Shed"]
