// The messages that the tests expect. They're written out here, and not taken from the
// program, so that a change to its wording fails a test.

// For any file
pub const joined_files =
  "this comment has a byte order mark, so files may have been joined without a line break"

// For PLAN
pub const bad_keyword = "a line has to begin with chute, rule or #"
pub const bad_chute = "expected chute NAME, then capacity NUMBER, overflow NAME, both or neither"
pub const bad_parts = "expected chute NAME capacity NUMBER, with one overflow NAME at most"
pub const bad_capacity = "a capacity has to be from 1 to 1000000000, in the digits 0 to 9 alone"
pub const bad_rule = "expected rule PREFIX -> CHUTE"
pub const bad_prefix = "expected a prefix of the letters A to Z, digits, hyphens and spaces"
pub const bad_name = "a chute's name can't have a comma or a control character"
pub const arrow_in_name = "a chute's name can't have -> in it"

pub fn format_char(number: Str) -> Text {
  "a chute's name can't have the format character U+{number}"
}

// For CODES and the forecast
pub const error_cell = "this may be a spreadsheet's error, and a comment needs a space after #"
pub const bad_code = "a postcode can only have the letters A to Z, digits, hyphens and spaces"
pub const several_codes = "put one postcode on each line, with one space in it at most"
pub const bad_count = "a count has to be from 0 to 1000000000, in the digits 0 to 9 alone"
pub const no_codes = "the list has no postcodes"

// For the command line
pub const second_forecast = "--parcels was given twice (see --help)"

pub fn unknown_full(name: Str) -> Text { "--full: the plan has no chute named \"{name}\"" }
