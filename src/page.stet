// Fits text to the width of a terminal.
import unicode/wrapping

const width = 79
const label_width = 12

// A paragraph that fits is left as it is, which keeps any columns in it.
pub fn lines_of(paragraph: Str) -> List<Text> {
  if paragraph.size <= width { [paragraph] } else { wrapped(paragraph, width) }
}

// Sets the text in a column, with the label to its left.
pub fn labeled_row(label: Str, text: Str) -> List<Text> {
  var lines = List<Text>()
  for index, line in wrapped(text, width - label_width) {
    margin = if index == 0 { "  {label}" } else { "" }
    lines.push(margin.pad_end(label_width) + line)
  }

  lines
}

fn wrapped(text: Str, columns: Int) -> List<Text> {
  wrapping.at_spaces(text, F64(columns), word => F64(word.size))
}

expect labeled_row("herd", "goat ".repeat(14))
  == ["  herd      " + "goat ".repeat(13).trim(), "            goat"]
