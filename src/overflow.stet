// Follows chains of overflow chutes.
import ./plan { Chutes }

part proofs/overflow

pub type End =
  | lands(Text)    // This chute has room.
  | no_overflow    // The last full chute names no overflow.
  | unknown(Text)  // The last full chute overflows to this name, which isn't a chute.
  | circles(Text)  // The last full chute overflows to this one, which was already passed.

// A parcel's way through the chutes: the full ones that it passes, in order, and how that ends.
pub data Journey { passed: List<Text>, end: End }

pub spec fn overflows_to(chutes: Chutes, from: Str, to: Str) -> Bool {
  chutes.get(from) is some(chute) and chute.overflow is some(overflow) and overflow == to
}

// Whether this is a chute that has no overflow, or an unknown one.
pub spec fn ends_chain(chutes: Chutes, name: Text) -> Bool {
  chutes.get(name) is some(chute) and not (chute.overflow is some(next) and chutes.has(next))
}

// Whether each chute overflows to the next.
pub spec fn is_chain(chutes: Chutes, names: [Text]) -> Bool {
  every i in 1..names.size { overflows_to(chutes, names[i - 1], names[i]) }
}

// Whether a parcel that's sent to `start` gets to `name` next, having passed these chutes.
pub spec fn comes_next(chutes: Chutes, start: Str, passed: [Text], name: Str) -> Bool {
  if passed.last() is some(last) { overflows_to(chutes, last, name) } else { name == start }
}

pub spec fn is_journey(chutes: Chutes, full: Set<Text>, start: Str, journey: Journey) -> Bool {
  passed = journey.passed
  is_right_end = match journey.end {
    :lands(name) =>
      comes_next(chutes, start, passed, name) and chutes.has(name) and not full.has(name)
    :no_overflow =>
      passed.last() is some(last) and chutes.get(last) is some(chute) and chute.overflow is none
    :unknown(name) => comes_next(chutes, start, passed, name) and not chutes.has(name)
    :circles(name) => comes_next(chutes, start, passed, name) and passed.has(name)
  }

  is_right_end
    and is_chain(chutes, passed)
    and (passed.size == 0 or passed[0] == start)
    and every name in passed { full.has(name) }
}

// Whether a chute with room is anywhere along the chain that begins at `start`.
pub spec fn leads_to_room(chutes: Chutes, full: Set<Text>, start: Str) -> Bool {
  any way: List<Text> {
    is_chain(chutes, way) and (way.size == 0 or way[0] == start) and any name: Text {
      comes_next(chutes, start, way, name) and chutes.has(name) and not full.has(name)
    }
  }
}

pub proof fn lands_if_it_can(chutes: Chutes, full: Set<Text>, start: Str, journey: Journey) {
  about is_journey(chutes, full, start, journey)
  claim if is_journey(chutes, full, start, journey) {
    (journey.end is :lands(_)) == leads_to_room(chutes, full, start)
  }

  if is_journey(chutes, full, start, journey) and journey.end is not :lands(_) {
    prove every way: List<Text>, name: Text {
      if is_chain(chutes, way)
          and (way.size == 0 or way[0] == start)
          and comes_next(chutes, start, way, name)
          and chutes.has(name) {
        full.has(name)
      }
    } by {
      tries_whole_chain(chutes, full, start, journey, way, name)
    }
  }
}

pub fn follow(chutes: Chutes, full: Set<Text>, start: Str) -> Journey {
  claim is_journey(chutes, full, start, result)
  claim terminates

  var passed = Set<Text>(), at: Text = start
  loop {
    invariant is_chain(chutes, passed.keys()) and comes_next(chutes, start, passed.keys(), at)
    invariant passed.size == 0 or passed.keys()[0] == start
    decreases full.keys().count(name => not passed.has(name))

    chute = chutes.get(at) else return Journey { passed: passed.keys(), end: :unknown(at) }
    if not full.has(at) { return Journey { passed: passed.keys(), end: :lands(at) } }
    if passed.has(at) { return Journey { passed: passed.keys(), end: :circles(at) } }
    passed.add(at)
    at = chute.overflow else return Journey { passed: passed.keys(), end: :no_overflow }
  }
}

// Chutes that each overflow to the next, while the last overflows to the first.
pub type Loop = List<Text>

pub spec fn is_loop(chutes: Chutes, names: [Text]) -> Bool {
  names.size > 0
    and is_chain(chutes, names)
    and overflows_to(chutes, names[names.size - 1], names[0])
}

// Whether a parcel could ride these chutes forever, since each overflows to one of them.
pub spec fn is_trap(chutes: Chutes, names: [Text]) -> Bool {
  every name in names {
    chutes.get(name) is some(chute) and chute.overflow is some(next) and names.has(next)
  }
}

// Whether one of the loops goes through one of these chutes.
pub spec fn reaches(loops: [Loop], names: [Text]) -> Bool {
  any found in loops {
    any name in found { names.has(name) }
  }
}

// Whether no chute is in two of the loops, or twice in one.
pub spec fn has_no_repeats(loops: [Loop]) -> Bool {
  every i, found in loops {
    found.all_distinct(name => name) and every earlier in 0..i {
      every name in found { not loops[earlier].has(name) }
    }
  }
}

// Whether one of the loops has all of these chutes.
pub spec fn shows_whole(loops: [Loop], names: [Text]) -> Bool {
  any found in loops {
    every name in names { found.has(name) }
  }
}

// Walks from `start` along its chain, and adds the chutes on the way to `seen`. Returns them in
// that order. The walk stops before a chute that's been seen, or a name that isn't a chute.
fn unseen_chain(chutes: Chutes, edit seen: Set<Text>, start: Str) -> List<Text> {
  claim is_chain(chutes, result) and every name in result { chutes.has(name) }
  claim result.all_distinct(name => name) and every name in result { not (old seen).has(name) }
  claim every name: Text { seen.has(name) == ((old seen).has(name) or result.has(name)) }
  claim if chutes.has(start) { seen.has(start) }
  claim every next: Text {
    if comes_next(chutes, start, result, next) and chutes.has(next) { seen.has(next) }
  }

  var path = List<Text>(), at: Text = start
  while not seen.has(at) {
    invariant is_chain(chutes, path) and comes_next(chutes, start, path, at)
    invariant every name: Text { seen.has(name) == ((old seen).has(name) or path.has(name)) }
    invariant path.size == 0 or seen.has(start)
    decreases chutes.keys().count(name => not seen.has(name))

    chute = chutes.get(at) else break
    seen.add(at)
    path.push(at)
    at = chute.overflow else break
  }

  path
}

// Walks the unseen chain from `start`, and returns the loop if it ran into itself.
fn explore(chutes: Chutes, edit seen: Set<Text>, start: Str) -> Loop? {
  proved require chutes.has(start)

  claim if result is some(found) { is_loop(chutes, found) }
  claim if result is some(found) {
    found.all_distinct(name => name)
      and every name in found { seen.has(name) and not (old seen).has(name) }
  }

  claim seen.has(start)
  claim every name in old seen { seen.has(name) }
  claim every trap: List<Text> {
    if is_trap(chutes, trap) and any name in seen { trap.has(name) } {
      (any name in old seen { trap.has(name) })
        or (result is some(found) and any name in found { trap.has(name) })
    }
  }

  var path = unseen_chain(chutes, edit seen, start)
  prove every trap: List<Text> {
    if is_trap(chutes, trap) and any name in path { trap.has(name) } {
      trap.has(path[path.size - 1])
    }
  } by {
    if path.find_where(name => trap.has(name)) is some(at) {
      chain_stays_in_trap(chutes, trap, path, at, path.size - 1)
    }
  }

  next = try chutes[try path.last()].overflow
  path.split_off(try path.find(next))
}

// Finds each loop once, whichever chutes are full.
pub fn find_loops(chutes: Chutes) -> List<Loop> {
  claim every found in result { is_loop(chutes, found) }
  claim has_no_repeats(result)

  // Wherever parcels could ride forever, a loop is shown.
  claim every trap: List<Text> {
    if not trap.is_empty() and is_trap(chutes, trap) { reaches(result, trap) }
  }

  claim every names: Loop {
    if is_loop(chutes, names) { shows_whole(result, names) }
  }

  var loops = List<Loop>(), seen = Set<Text>()
  for start, _ in chutes {
    invariant every found in loops {
      every name in found { seen.has(name) }
    }

    invariant every name, _ in chutes { _rest.has(name) or seen.has(name) }
    invariant every trap: List<Text> {
      if is_trap(chutes, trap) and any name in seen { trap.has(name) } { reaches(loops, trap) }
    }

    if explore(chutes, edit seen, start) is some(found) { loops.push(found) }
  }

  prove every names: Loop {
    if is_loop(chutes, names) { shows_whole(loops, names) }
  } by {
    loop_is_shown(chutes, loops, names)
  }

  loops
}

pub spec fn is_in_loop(loops: [Loop], name: Text) -> Bool {
  any found in loops { found.has(name) }
}

// Whether these are the plan's loops, with none left out.
pub spec fn are_all_loops(chutes: Chutes, loops: [Loop]) -> Bool {
  (every found in loops { is_loop(chutes, found) }) and every names: Loop {
    if is_loop(chutes, names) { shows_whole(loops, names) }
  }
}

// Whether any chute that one of these overflows to comes before it, or is in a loop.
pub spec fn is_downstream_first(chutes: Chutes, loops: [Loop], order: [Text]) -> Bool {
  every i, name in order {
    chutes.get(name) is some(chute)
      and if chute.overflow is some(next) and chutes.has(next) {
        order[..i].has(next) or is_in_loop(loops, next)
      }
  }
}

// Lists the chutes that aren't in a loop, each after the one that it overflows to.
pub fn downstream_first(chutes: Chutes, loops: [Loop]) -> List<Text> {
  proved require are_all_loops(chutes, loops)

  claim every name, _ in chutes { result.has(name) or is_in_loop(loops, name) }
  claim is_downstream_first(chutes, loops, result)

  var order = List<Text>(), seen = Set<Text>()
  for names in loops { seen.extend(names) }

  for start, _ in chutes {
    invariant every name in seen { order.has(name) or is_in_loop(loops, name) }
    invariant every name, _ in chutes { _rest.has(name) or seen.has(name) }

    path = unseen_chain(chutes, edit seen, start)
    proof chain_keeps_downstream_first(chutes, loops, order, path)
    order.append(path.reversed())
  }

  order
}
