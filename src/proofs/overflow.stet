// Lemmas about overflow chains. They all hold because a chute has at most one overflow.
part of overflow

// A parcel that doesn't land has tried every chute along its chain.
proof fn tries_whole_chain(
  chutes: Chutes,
  full: Set<Text>,
  start: Str,
  journey: Journey,
  way: [Text],
  name: Str,
) {
  require is_journey(chutes, full, start, journey), journey.end is not :lands(_)
  require is_chain(chutes, way), way.size == 0 or way[0] == start
  require comes_next(chutes, start, way, name), chutes.has(name)
  decreases way.size

  claim journey.passed.has(name)

  if way.last() is some(last) {
    tries_whole_chain(chutes, full, start, journey, way[..way.size - 1], last)
  }
}

proof fn chain_stays_in_trap(chutes: Chutes, trap: [Text], chain: [Text], from: Int, to: Int) {
  require is_trap(chutes, trap), is_chain(chutes, chain)
  require 0 <= from <= to < chain.size, trap.has(chain[from])

  claim every at in from..=to { trap.has(chain[at]) }

  if from < to { chain_stays_in_trap(chutes, trap, chain, from, to - 1) }
}

proof fn loops_that_meet_are_one(chutes: Chutes, found: [Text], names: [Text]) {
  require is_loop(chutes, found), is_loop(chutes, names)

  claim if any name in found { names.has(name) } {
    every name in names { found.has(name) }
  }

  if names.find_where(name => found.has(name)) is some(at) {
    // Follow `names` from where the loops meet to its end.
    chain_stays_in_trap(chutes, found, names, at, names.size - 1)

    // Then follow it around from its start.
    chain_stays_in_trap(chutes, found, names, 0, names.size - 1)
  }
}

proof fn loop_is_shown(chutes: Chutes, loops: [Loop], names: [Text]) {
  require is_loop(chutes, names), every found in loops { is_loop(chutes, found) }
  require if is_trap(chutes, names) { reaches(loops, names) }

  claim shows_whole(loops, names)

  if loops.first_where(found => any name in found { names.has(name) }) is some(found) {
    loops_that_meet_are_one(chutes, found, names)
  }
}

proof fn chain_keeps_downstream_first(
  chutes: Chutes,
  loops: [Loop],
  order: [Text],
  path: List<Text>,
) {
  require are_all_loops(chutes, loops), is_downstream_first(chutes, loops, order)
  require is_chain(chutes, path), every name in path { chutes.has(name) }
  require if path.last() is some(last)
      and chutes[last].overflow is some(next)
      and chutes.has(next) {
    order.has(next) or is_in_loop(loops, next) or path.has(next)
  }

  claim is_downstream_first(chutes, loops, order + path.reversed())

  if path.last() is some(last)
      and chutes[last].overflow is some(next)
      and path.find(next) is some(at) {
    // A chain that runs into itself ends in a loop.
    prove is_loop(chutes, path[at..])
  }
}
