// What the input files have in common: comments, blank lines, and mistakes that have a line.
import unicode

// The failure of whatever reads one line, or a part of one.
pub data Malformed { message: Text }

pub data Mistake { line: Int, message: Text }

// The failure of a parser. It has all of a file's mistakes, so that they can be mended at once.
pub data Mistakes { all: List<Mistake> }

// Which lines that begin with # are comments. A file that may come from a spreadsheet needs a space
// after the #, or nothing, so that an error such as #N/A isn't skipped.
pub type Comments = spaced | spaced_or_not

const joined_files =
  "this comment has a byte order mark, so files may have been joined without a line break"

const error_cell = "this may be a spreadsheet's error, and a comment needs a space after #"

// Why a line that begins with # can't be skipped. Either way, it may be hiding an entry.
pub table BadComment | message: Str {
  marked             | joined_files
  unspaced           | error_cell
}

fn comment_fault(after_hash: Str, comments: Comments) -> BadComment? {
  if after_hash.contains("\u{feff}") { return :marked }
  is_spaced = after_hash.chars.first().map(c => c.is_space()) else true
  if is_spaced or comments == :spaced_or_not { none } else { :unspaced }
}

pub type Content = entry(Text) | bad_comment(BadComment)
pub data Line { number: Int, content: Content }

// Returns the text for a parser to read. A bad comment is refused here, so no parser sees one.
pub fn Line.entry(self) -> Str {
  match @content {
    :entry(text) => text
    :bad_comment(fault) => fail Malformed { message: fault.message }
  }
}

// Unicode's line breaks other than LF and CR: vertical tab, form feed, next line, and the line and
// paragraph separators.
fn is_rare_break(c: Char) -> Bool { c is '\u{b}' | '\u{c}' | '\u{85}' | '\u{2028}' | '\u{2029}' }

// Returns a file's entries, trimmed, and its bad comments. Blank lines and other comments are
// skipped.
pub fn lines(file: Str, comments: Comments = :spaced) -> List<Line> {
  // A lone CR ends a line too. Otherwise a comment could swallow the rest of such a file.
  unified = file.replace("\r\n", "\n").replace("\r", "\n")
  var kept = List<Line>()
  for index, line in unified.lines() {
    // So does a rare break. It isn't counted, since most text editors don't count it.
    for piece in unicode.split_where(line, is_rare_break) {
      // Joining files leaves each one's byte order mark at the start of a line.
      (_, unmarked) = unicode.split_prefix_where(piece, c => c == '\u{feff}')
      text = unicode.trim(unmarked)
      if text.is_empty() { continue }

      content: Content = match text.strip_prefix("#") {
        none => :entry(text)
        some(rest) => :bad_comment(comment_fault(rest, comments) else continue)
      }

      kept.push(Line { number: index + 1, content })
    }
  }

  kept
}

test "comments and blank lines are skipped, but counted" {
  end = each("\n", "\r\n", "\r")
  expect lines("\u{feff}# top{end} a {end}{end}  # more{end}b # c")
    == [Line { number: 2, content: :entry("a") }, Line { number: 5, content: :entry("b # c") }]
}

test "a rare break ends a line, but doesn't change the numbers of the lines" {
  expect lines("a\u{2028}b\n\u{c}\nc") == [
    Line { number: 1, content: :entry("a") },
    Line { number: 1, content: :entry("b") },
    Line { number: 3, content: :entry("c") },
  ]
}

test "a mark between CR and LF is on a line of its own, as an editor shows it" {
  expect lines("a\r\u{feff}\nb")
    == [Line { number: 1, content: :entry("a") }, Line { number: 3, content: :entry("b") }]
}

test "a bad comment keeps its place and its fault" {
  expect lines("#N/A\na\n#end\u{feff}b") == [
    Line { number: 1, content: :bad_comment(:unspaced) },
    Line { number: 2, content: :entry("a") },
    Line { number: 3, content: :bad_comment(:marked) },
  ]
}
