// Lines up the cells of a table. A caller fits each row and then adds it, and so needn't keep the
// cells of millions of rows.

// A longer cell sticks out of its column, so that one stray line can't pad all the others.
const max_width = 20

// The widths, in characters, of all of a table's columns but the last, which isn't padded.
pub type Columns<n> { widths: [Size; n] }

pub fn for_headings<n>(headings: [Str; n]) -> Columns<n> {
  var columns = Columns<n> { widths: [0; n] }
  columns.fit(headings)
  columns
}

pub fn Columns.fit(edit self, cells: [Str; n]) {
  for i in 0..n {
    @widths[i] = max(@widths[i], min(cells[i].char_count(), max_width))
  }
}

pub fn Columns.add_row(self, edit text: Text, cells: [Str; n], last: Str) {
  for i in 0..n {
    // pad_end would copy each cell, which shows in the time for a large table.
    text.add(cells[i])
    for _ in cells[i].char_count()..@widths[i] { text.push(' ') }
    text.add("  ")
  }

  text.add(last)
  text.add("\n")
}
