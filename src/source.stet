// What the input files have in common: comments, blank lines, and mistakes that have a line.
import unicode

pub data Line { number: Int, text: Text }
pub data Mistake { line: Int, message: Text }

// The failure of a parser. It has all of a file's mistakes, so that they can be mended at once.
pub data Mistakes { all: List<Mistake> }

const joined_files =
  "this comment has a byte order mark, so files may have been joined without a line break"

// Says why a parser refused this line. A comment is only ever refused for its byte order mark.
pub fn Line.mistake(self, message: Str) -> Mistake {
  Mistake { line: @number, message: if @text.starts_with("#") { joined_files } else { message } }
}

// Unicode's line breaks other than LF and CR: vertical tab, form feed, next line, and the line and
// paragraph separators.
fn is_rare_break(c: Char) -> Bool { c is '\u{b}' | '\u{c}' | '\u{85}' | '\u{2028}' | '\u{2029}' }

// Returns the lines that aren't blank or comments, trimmed. A comment with a byte order mark in it
// may have swallowed another file's first line, so it's kept for the parser to refuse, as each does
// any line that begins with #.
pub fn lines(file: Str) -> List<Line> {
  // A lone CR ends a line too. Otherwise a comment could swallow the rest of such a file.
  unified = file.replace("\r\n", "\n").replace("\r", "\n")
  var kept = List<Line>()
  for index, line in unified.lines() {
    // So does a rare break. It isn't counted, since most text editors don't count it.
    for piece in unicode.split_where(line, is_rare_break) {
      // Joining files leaves each one's byte order mark at the start of a line.
      (_, unmarked) = unicode.split_prefix_where(piece, c => c == '\u{feff}')
      text = unicode.trim(unmarked)
      is_plain_comment = text.starts_with("#") and not text.contains("\u{feff}")
      if not text.is_empty() and not is_plain_comment {
        kept.push(Line { number: index + 1, text })
      }
    }
  }

  kept
}

test "comments and blank lines are skipped, but counted" {
  end = each("\n", "\r\n", "\r")
  expect lines("\u{feff}# top{end} a {end}{end}  # more{end}b # c")
    == [Line { number: 2, text: "a" }, Line { number: 5, text: "b # c" }]
}

test "a rare break ends a line, but doesn't change the numbers of the lines" {
  expect lines("a\u{2028}b\n\u{c}\nc")
    == [Line { number: 1, text: "a" }, Line { number: 1, text: "b" }, Line { number: 3, text: "c" }]
}

test "a mark between CR and LF is on a line of its own, as an editor shows it" {
  expect lines("a\r\u{feff}\nb") == [Line { number: 1, text: "a" }, Line { number: 3, text: "b" }]
}
