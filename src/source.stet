// What the input files have in common: comments, blank lines, and mistakes that have a line.
import unicode

pub data Line { number: Int, text: Text }
pub data Mistake { line: Int, message: Text }

// The failure of a parser. It has all of a file's mistakes, so that they can be mended at once.
pub data Mistakes { all: List<Mistake> }

const joined_files =
  "this comment has a byte order mark, so files may have been joined without a line break"

const error_cell = "this may be a spreadsheet's error, and a comment needs a space after #"

// Says why a parser refused this line. One that begins with # gets the reason that `lines` kept it.
pub fn Line.mistake(self, message: Str) -> Mistake {
  if not @text.starts_with("#") { return Mistake { line: @number, message } }
  Mistake { line: @number, message: if has_mark(@text) { joined_files } else { error_cell } }
}

// Which lines that begin with # are comments. A file that may come from a spreadsheet needs a space
// after the #, or nothing, so that an error such as #N/A isn't skipped.
pub type Comments = spaced | spaced_or_not

fn has_mark(text: Str) -> Bool { text.contains("\u{feff}") }

// A comment with a byte order mark in it may have swallowed another file's first line.
fn is_plain_comment(text: Str, comments: Comments) -> Bool {
  rest = text.strip_prefix("#") else return false
  is_spaced = rest.chars.first().map(c => c.is_space()) else true
  (is_spaced or comments == :spaced_or_not) and not has_mark(rest)
}

// Unicode's line breaks other than LF and CR: vertical tab, form feed, next line, and the line and
// paragraph separators.
fn is_rare_break(c: Char) -> Bool { c is '\u{b}' | '\u{c}' | '\u{85}' | '\u{2028}' | '\u{2029}' }

// Returns the lines that aren't blank or plain comments, trimmed. Any other line that begins with #
// is kept for the parser to refuse, as each does.
pub fn lines(file: Str, comments: Comments = :spaced) -> List<Line> {
  // A lone CR ends a line too. Otherwise a comment could swallow the rest of such a file.
  unified = file.replace("\r\n", "\n").replace("\r", "\n")
  var kept = List<Line>()
  for index, line in unified.lines() {
    // So does a rare break. It isn't counted, since most text editors don't count it.
    for piece in unicode.split_where(line, is_rare_break) {
      // Joining files leaves each one's byte order mark at the start of a line.
      (_, unmarked) = unicode.split_prefix_where(piece, c => c == '\u{feff}')
      text = unicode.trim(unmarked)
      if not text.is_empty() and not is_plain_comment(text, comments) {
        kept.push(Line { number: index + 1, text })
      }
    }
  }

  kept
}

test "comments and blank lines are skipped, but counted" {
  end = each("\n", "\r\n", "\r")
  expect lines("\u{feff}# top{end} a {end}{end}  # more{end}b # c")
    == [Line { number: 2, text: "a" }, Line { number: 5, text: "b # c" }]
}

test "a rare break ends a line, but doesn't change the numbers of the lines" {
  expect lines("a\u{2028}b\n\u{c}\nc")
    == [Line { number: 1, text: "a" }, Line { number: 1, text: "b" }, Line { number: 3, text: "c" }]
}

test "a mark between CR and LF is on a line of its own, as an editor shows it" {
  expect lines("a\r\u{feff}\nb") == [Line { number: 1, text: "a" }, Line { number: 3, text: "b" }]
}
