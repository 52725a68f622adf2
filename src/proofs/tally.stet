// Proves that the order of the lines doesn't matter, since the rules for a tally leave only one
// number for each chute to hold.
//
// Compare two right tallies, a and b. A chute can only hold or pass on more in b if its feeders
// passed it that much more. Added up over all the chutes, what's passed on cancels out, which
// leaves nothing more for any of them to hold.
part of tally

// Whether `other` has each of the plan's chutes and rules, on whatever line.
pub spec fn has_lines_of(other: Plan, plan: Plan) -> Bool {
  routing.has_rules_of(other, plan) and every name, chute in plan.chutes {
    other.chutes.get(name) is some(twin)
      and twin.overflow == chute.overflow
      and twin.capacity == chute.capacity
  }
}

// Reordering the plan or the forecast doesn't change what any chute is sent, or what it holds.
pub proof fn order_is_ignored(
  first: Plan,
  second: Plan,
  full: Set<Text>,
  batches: [Batch],
  reordered: [Batch],
  a: Tally,
  b: Tally,
) {
  require has_lines_of(first, second),
    has_lines_of(second, first),
    is_permutation(batches, reordered)
  require a.is_right(first, full, batches), b.is_right(second, full, reordered)

  claim every name: Text { a.loads.get(name) == b.loads.get(name) }

  prove every name: Text {
    sent_to(first, batches, name) == sent_to(second, reordered, name)
  } by {
    same_parcels_are_sent(first, second, batches, reordered, name)
  }

  same_overflows_are_followed(first, second, b)
  holds_no_more(first, a, b)
  holds_no_more(first, b, a)
}

spec fn moved_from(moves: [Move], chute: Text) -> Int {
  moves.sum(move => if move.from == chute { move.count } else { 0 })
}

// What rides into a chute is what its feeders pass on.
proof fn comes_from_feeders(plan: Plan, names: [Text], moves: [Move], chute: Text) {
  require names.all_distinct(name => name)
  require every move in moves {
    names.has(move.from) and overflows_to(plan.chutes, move.from, move.to)
  }

  decreases moves.size

  claim moves.sum(move => if move.to == chute { move.count } else { 0 })
    == names.sum(name => if overflows_to(plan.chutes, name, chute) {
      moved_from(moves, name)
    } else {
      0
    })

  if moves.last() is some(last) {
    earlier = moves[..moves.size - 1]
    comes_from_feeders(plan, names, earlier, chute)
  }
}

// Whether the chute is in a loop where parcels are left.
spec fn Tally.is_jammed(self, chute: Text) -> Bool {
  any left in @unplaced { left.place is :in_loop(names) and names.has(chute) }
}

// Parcels may go around a jammed loop any number of times, so its chutes are left out.
spec fn passes_more(a: Tally, b: Tally, chute: Text) -> Int {
  claim result >= 0

  if a.is_jammed(chute) { 0 } else { max(b.rode_on(chute) - a.rode_on(chute), 0) }
}

spec fn holds_more(a: Tally, b: Tally, chute: Text) -> Int {
  claim result >= 0

  if a.loads.get(chute) is some(first) and b.loads.get(chute) is some(second) {
    max(second.holds - first.holds, 0)
  } else {
    0
  }
}

spec fn feeds_more(plan: Plan, a: Tally, b: Tally, from: Text, to: Text) -> Int {
  claim result >= 0

  if overflows_to(plan.chutes, from, to) { passes_more(a, b, from) } else { 0 }
}

// Whether both tallies keep the rules, with the same limits and the same parcels sent.
spec fn are_comparable(plan: Plan, a: Tally, b: Tally) -> Bool {
  a.follows_overflows(plan)
    and b.follows_overflows(plan)
    and (every name: Text { not a.is_overfull(name) and not b.is_overfull(name) })
    and every name, _ in plan.chutes {
      a.loads.get(name) is some(first)
        and b.loads.get(name) is some(second)
        and first.limit == second.limit
        and first.sent == second.sent
    }
}

proof fn jam_spreads(plan: Plan, a: Tally, from: Text, to: Text) {
  require a.follows_overflows(plan)

  claim if a.is_jammed(from) and overflows_to(plan.chutes, from, to) { a.is_jammed(to) }
}

proof fn more_comes_from_feeders(plan: Plan, a: Tally, b: Tally, chute: Text) {
  require are_comparable(plan, a, b), plan.chutes.has(chute)

  claim holds_more(a, b, chute) + passes_more(a, b, chute)
    <= plan.chutes.keys().sum(from => feeds_more(plan, a, b, from, chute))

  names = plan.chutes.keys()
  prove names.sum(from => feeds_more(plan, a, b, from, chute)) >= 0
  if a.is_jammed(chute) {
    prove not a.has_room(chute) and not b.is_overfull(chute)
    return
  }

  comes_from_feeders(plan, names, a.moves, chute)
  comes_from_feeders(plan, names, b.moves, chute)
  prove every from in names {
    (if overflows_to(plan.chutes, from, chute) { moved_from(b.moves, from) } else { 0 })
      <= (if overflows_to(plan.chutes, from, chute) { moved_from(a.moves, from) } else { 0 })
        + feeds_more(plan, a, b, from, chute)
  } by {
    jam_spreads(plan, a, from, chute)
  }

  prove b.rode_in(chute)
    <= a.rode_in(chute) + names.sum(from => feeds_more(plan, a, b, from, chute))
  prove not a.is_overfull(chute) and not b.is_overfull(chute)
  prove if a.has_room(chute) { a.rode_on(chute) == 0 and a.left_at(chute) == 0 }
  prove if b.has_room(chute) { b.rode_on(chute) == 0 }
  prove if ends_chain(plan.chutes, chute) { b.rode_on(chute) == 0 } else { a.left_at(chute) == 0 }
  prove a.rode_on(chute) >= 0 and b.rode_on(chute) >= 0 and b.left_at(chute) >= 0
}

proof fn feeds_one_chute(plan: Plan, a: Tally, b: Tally, from: Text) {
  claim plan.chutes.keys().sum(to => feeds_more(plan, a, b, from, to)) <= passes_more(a, b, from)
}

proof fn holds_no_more(plan: Plan, a: Tally, b: Tally) {
  require are_comparable(plan, a, b)

  claim every name in plan.chutes.keys() { holds_more(a, b, name) == 0 }

  names = plan.chutes.keys()
  prove every to in names {
    holds_more(a, b, to) + passes_more(a, b, to)
      <= names.sum(from => feeds_more(plan, a, b, from, to))
  } by {
    more_comes_from_feeders(plan, a, b, to)
  }

  prove every from in names {
    names.sum(to => feeds_more(plan, a, b, from, to)) <= passes_more(a, b, from)
  } by {
    feeds_one_chute(plan, a, b, from)
  }

  sum_by_rows_or_columns(
    names,
    names,
    (from, to) => feeds_more(plan, a, b, from, to),
    from => names.sum(to => feeds_more(plan, a, b, from, to)),
    to => names.sum(from => feeds_more(plan, a, b, from, to)),
  )

  // What's passed on is on both sides, and cancels out.
  prove names.sum(name => holds_more(a, b, name)) <= 0
}

proof fn same_code_goes_to(first: Plan, second: Plan, code: Code, chute: Text) {
  require has_lines_of(first, second), has_lines_of(second, first)

  claim goes_to(first, code, chute) == goes_to(second, code, chute)

  prove every name: Text { first.chutes.has(name) == second.chutes.has(name) }
}

proof fn same_parcels_are_sent(
  first: Plan,
  second: Plan,
  batches: [Batch],
  reordered: [Batch],
  chute: Text,
) {
  require has_lines_of(first, second),
    has_lines_of(second, first),
    is_permutation(batches, reordered)

  claim sent_to(first, batches, chute) == sent_to(second, reordered, chute)

  prove every batch in reordered {
    goes_to(first, batch.code, chute) == goes_to(second, batch.code, chute)
  } by {
    same_code_goes_to(first, second, batch.code, chute)
  }
}

proof fn same_overflows_are_followed(first: Plan, second: Plan, b: Tally) {
  require has_lines_of(first, second), has_lines_of(second, first), b.follows_overflows(second)

  claim b.follows_overflows(first)

  prove every name: Text { first.chutes.has(name) == second.chutes.has(name) }
  prove every from: Text, to: Text {
    overflows_to(first.chutes, from, to) == overflows_to(second.chutes, from, to)
  }

  prove every prefix: Code, code: Code {
    is_longest(first, prefix, code) == is_longest(second, prefix, code)
  }

  prove every prefix: Code { disagrees(first, prefix) == disagrees(second, prefix) }
  prove every left in b.unplaced { b.is_dead_end(first, left.place) }
}
