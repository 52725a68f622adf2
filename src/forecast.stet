// Reads the shift's forecast, which has lines such as "N1 9GU,120".
import unicode
import ./postcode { Code }
import ./served
import ./source { Malformed, Mistake, Mistakes }

// The most parcels that one line can have.
pub const max_count = 1_000_000_000

pub type Count = Int where 0 <= it <= max_count

// A number of parcels. It's wide enough that no forecast's counts can overflow it.
pub type Total = i128 where it >= 0

// The parcels on one line of the forecast. A code may have several batches.
pub data Batch { code: Code, count: Count }

// All of a code's parcels.
pub spec fn forecast_for(batches: [Batch], code: Code) -> Int {
  batches.sum(batch => if batch.code == code { batch.count } else { 0 })
}

const bad_shape = "expected POSTCODE,COUNT"
const bad_count = "a count has to be from 0 to 1000000000, in the digits 0 to 9 alone"

fn parse_count(text: Str) -> Count? { Count.of(try text.parse_digits(10)) }

fn parse_batch(text: Str) -> Batch {
  (before, some(after)) = text.cut(',') else fail Malformed { message: bad_shape }
  if before.is_empty() { fail Malformed { message: bad_shape } }

  code = served.parse_code(unicode.trim(before))
  count = parse_count(unicode.trim(after)) else fail Malformed { message: bad_count }
  Batch { code, count }
}

pub fn parse(file: Str) -> List<Batch> {
  // No line is dropped or counted twice.
  claim if succeeds {
    result.size == source.lines(file).size
      and every i, line in source.lines(file) { parse_batch(line.entry()) == result[i] }
  }

  var batches = List<Batch>(), mistakes = List<Mistake>()
  lines = source.lines(file)
  for at, line in lines {
    invariant if mistakes.is_empty() {
      batches.size == at and every i in 0..at { parse_batch(lines[i].entry()) == batches[i] }
    }

    batches.push(parse_batch(line.entry())) catch e {
      mistakes.push(Mistake { line: line.number, message: e.message })
    }
  }

  if not mistakes.is_empty() { fail Mistakes { all: mistakes } }
  batches
}
