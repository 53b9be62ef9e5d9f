// Wraps paragraphs to the width of the page.
part of report

const page_width = 88

// Splits at each space that has no other beside it.
fn split_at_lone_spaces(text: Str) -> List<Text> {
  var words = List<Text>()
  for piece in text.split(' ') {
    if edit words.last() is some(word) and (piece.is_empty() or word.ends_with(" ")) {
      word.add(" {piece}")
    } else {
      words.push(piece)
    }
  }

  words
}

// unicode/wrapping would turn a tab or a run of spaces into one space, and so misquote a mark.
fn paragraph(text: Str) -> Text {
  var lines = List<Text>()
  for word in split_at_lone_spaces(text) {
    if edit lines.last() is some(line) and line.char_count() + 1 + word.char_count() <= page_width {
      line.add(" {word}")
    } else {
      lines.push(word)
    }
  }

  lines.join("\n") + "\n"
}
