// What the two input files have in common: comments, blank lines, and mistakes that have a line.
import unicode

pub data Line { number: Int, text: Text }
pub data Mistake { line: Int, message: Text }

// The failure of a parser. It has all of a file's mistakes, so that they can be mended at once.
pub data Mistakes { all: List<Mistake> }

// Returns the lines that aren't blank or comments, trimmed.
pub fn lines(file: Str) -> List<Line> {
  // A lone CR ends a line too. Otherwise a comment could swallow the rest of such a file.
  unified = file.replace("\r\n", "\n").replace("\r", "\n")
  var kept = List<Line>()
  for index, line in unified.lines() {
    text = unicode.trim(line)
    if not text.is_empty() and not text.starts_with("#") {
      kept.push(Line { number: index + 1, text })
    }
  }

  kept
}

test "comments and blank lines are skipped, but counted" {
  end = each("\n", "\r\n", "\r")
  expect lines("\u{feff}# top{end} a {end}{end}  # more{end}b # c")
    == [Line { number: 2, text: "a" }, Line { number: 5, text: "b # c" }]
}
