// Follows chains of overflow chutes.
import ./plan { Chutes }

pub type End =
  | lands(Text)    // This chute has room.
  | no_overflow    // The last full chute names no overflow.
  | unknown(Text)  // The last full chute overflows to this name, which isn't a chute.
  | circles(Text)  // The last full chute overflows to this one, which was already passed.

// A parcel's way through the chutes: the full ones that it passes, in order, and how that ends.
pub data Journey { passed: List<Text>, end: End }

pub spec fn overflows_to(chutes: Chutes, from: Str, to: Str) -> Bool {
  chutes.get(from) is some(chute) and chute.overflow is some(overflow) and overflow == to
}

// Whether each chute overflows to the next.
pub spec fn is_chain(chutes: Chutes, names: [Text]) -> Bool {
  every i in 1..names.size { overflows_to(chutes, names[i - 1], names[i]) }
}

// Whether a parcel that's sent to `start` gets to `name` next, having passed these chutes.
pub spec fn comes_next(chutes: Chutes, start: Str, passed: [Text], name: Str) -> Bool {
  if passed.last() is some(last) { overflows_to(chutes, last, name) } else { name == start }
}

pub spec fn is_journey(chutes: Chutes, full: Set<Text>, start: Str, journey: Journey) -> Bool {
  passed = journey.passed
  is_right_end = match journey.end {
    :lands(name) =>
      comes_next(chutes, start, passed, name) and chutes.has(name) and not full.has(name)
    :no_overflow =>
      passed.last() is some(last) and chutes.get(last) is some(chute) and chute.overflow is none
    :unknown(name) => comes_next(chutes, start, passed, name) and not chutes.has(name)
    :circles(name) => comes_next(chutes, start, passed, name) and passed.has(name)
  }

  is_right_end
    and is_chain(chutes, passed)
    and (passed.size == 0 or passed[0] == start)
    and every name in passed { full.has(name) }
}

pub fn follow(chutes: Chutes, full: Set<Text>, start: Str) -> Journey {
  claim is_journey(chutes, full, start, result)
  claim terminates

  var passed = Set<Text>(), at: Text = start
  loop {
    invariant is_chain(chutes, passed.keys()) and comes_next(chutes, start, passed.keys(), at)
    invariant passed.size == 0 or passed.keys()[0] == start
    invariant every name in passed { full.has(name) }
    decreases full.keys().count(name => not passed.has(name))

    chute = chutes.get(at) else return Journey { passed: passed.keys(), end: :unknown(at) }
    if not full.has(at) { return Journey { passed: passed.keys(), end: :lands(at) } }
    if passed.has(at) { return Journey { passed: passed.keys(), end: :circles(at) } }
    passed.add(at)
    at = chute.overflow else return Journey { passed: passed.keys(), end: :no_overflow }
  }
}
