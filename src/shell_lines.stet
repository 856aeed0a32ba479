// Keeps a command that names many files short enough for the shell.

// Linux limits a line that's passed to the shell to 128 KB.
const max_line_bytes = 32_000

// Splits some words into runs that each fit on a line for the shell.
pub fn split(words: [Text], max_bytes: Int = max_line_bytes) -> List<List<Text>> {
  var all = List<List<Text>>(), size = 0
  for word in words {
    if all.is_empty() or size + word.size > max_bytes {
      all.push([])
      size = 0
    }

    size += word.size + 1
    all[all.size - 1].push(word)
  }

  all
}
