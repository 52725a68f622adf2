// Works out where the forecast's parcels end up.
//
// All the parcels are first piled on the chutes that the rules send them to. Then each chute passes
// on what it has no room for, so a chain is followed once, however many chutes feed it.
import ./forecast { Batch, Total, forecast_for, max_count }
import ./overflow { Loop, is_in_loop, is_loop, overflows_to }
import ./plan { Capacity, Chutes, Plan }
import ./postcode { Code }
import ./routing { Router, disagrees, is_covered, is_longest }

part proofs/parcels

pub type Limit = no_limit | capacity(Capacity) | already_full
pub data Load { limit: Limit, sent: Total = 0, holds: Total = 0 }

// Where parcels are left if they don't land.
pub type Place =
  | no_rule(Code)
  | conflict(Code)
  | no_overflow(chute: Text)
  | unknown_overflow(chute: Text, overflow: Text)
  | in_loop(Loop)

pub data Unplaced { count: Total, place: Place }

// Parcels that rode on from one chute to the next.
pub data Move { from: Text, to: Text, count: Total }

// The loads and the unplaced parcels are in the report's order.
pub data Tally {
  loads: Map<Text, Load>,
  unplaced: List<Unplaced>,
  moves: ProofOnly<List<Move>> = proof_only([]),
}

pub spec fn Tally.total(self) -> Int {
  @loads.values().sum(load => load.holds) + @unplaced.sum(left => left.count)
}

pub spec fn Tally.has_room(self, name: Text) -> Bool {
  @loads.get(name) is some(load) and match load.limit {
    :no_limit => true
    :capacity(capacity) => load.holds < capacity
    :already_full => false
  }
}

pub spec fn Tally.is_overfull(self, name: Text) -> Bool {
  @loads.get(name) is some(load) and match load.limit {
    :no_limit => false
    :capacity(capacity) => load.holds > capacity
    :already_full => load.holds > 0
  }
}

// Whether there's a load for just the plan's chutes, each with its own limit.
pub spec fn has_right_limits(chutes: Chutes, full: Set<Text>, loads: Map<Text, Load>) -> Bool {
  (every name, _ in chutes { loads.has(name) }) and every name, load in loads {
    chutes.get(name) is some(chute) and match load.limit {
      :no_limit => not full.has(name) and chute.capacity is none
      :capacity(capacity) => not full.has(name) and chute.capacity == capacity
      :already_full => full.has(name)
    }
  }
}

// Whether the rules send this code straight to this chute.
pub spec fn goes_to(plan: Plan, code: Code, chute: Text) -> Bool {
  plan.chutes.has(chute) and any rule in plan.rules {
    rule.chute == chute and is_longest(plan, rule.prefix, code) and not disagrees(plan, rule.prefix)
  }
}

pub spec fn sent_to(plan: Plan, batches: [Batch], chute: Text) -> Int {
  batches.sum(batch => if goes_to(plan, batch.code, chute) { batch.count } else { 0 })
}

pub spec fn Place.code(self) -> Code? {
  match self {
    :no_rule(code) | :conflict(code) => code
    else => none
  }
}

// Whether what's said of this place is true, so that parcels there can go no further.
pub spec fn Tally.is_dead_end(self, plan: Plan, place: Place) -> Bool {
  match place {
    :no_rule(_) | :conflict(_) => is_unrouted(plan, place)
    :no_overflow(name) =>
      plan.chutes.get(name) is some(chute) and chute.overflow is none and not @has_room(name)
    :unknown_overflow(name, next) =>
      overflows_to(plan.chutes, name, next) and not plan.chutes.has(next) and not @has_room(name)
    :in_loop(names) => is_loop(plan.chutes, names) and every name in names { not @has_room(name) }
  }
}

pub spec fn is_unrouted(plan: Plan, place: Place) -> Bool {
  match place {
    :no_rule(code) => not is_covered(plan, code)
    :conflict(code) => any rule in plan.rules {
      is_longest(plan, rule.prefix, code) and disagrees(plan, rule.prefix)
    }
    else => false
  }
}

// A loop's parcels are counted as they come back to its first chute.
pub spec fn Place.is_at(self, chute: Text) -> Bool {
  match self {
    :no_rule(_) | :conflict(_) => false
    :no_overflow(name) | :unknown_overflow(name, _) => name == chute
    :in_loop(names) => names.size > 0 and names[0] == chute
  }
}

pub spec fn Tally.rode_in(self, chute: Text) -> Int {
  @moves.sum(move => if move.to == chute { move.count } else { 0 })
}

pub spec fn Tally.rode_on(self, chute: Text) -> Int {
  @moves.sum(move => if move.from == chute { move.count } else { 0 })
}

pub spec fn Tally.left_at(self, chute: Text) -> Int {
  @unplaced.sum(left => if left.place.is_at(chute) { left.count } else { 0 })
}

// Whether the parcels got where they are along overflows, without passing a chute that has room.
pub spec fn Tally.follows_overflows(self, plan: Plan) -> Bool {
  is_balanced = every name, load in @loads {
    load.sent + @rode_in(name) == load.holds + @rode_on(name) + @left_at(name)
  }

  moves_are_forced = every move in @moves {
    overflows_to(plan.chutes, move.from, move.to)
      and plan.chutes.has(move.to)
      and (move.count == 0 or not @has_room(move.from))
  }

  is_balanced
    and moves_are_forced
    and every left in @unplaced { left.count > 0 and @is_dead_end(plan, left.place) }
}

// This holds at every step, even while some chutes are overfull.
pub spec fn Tally.accounts_for(self, plan: Plan, full: Set<Text>, batches: [Batch]) -> Bool {
  @total() == batches.sum(batch => batch.count)
    and has_right_limits(plan.chutes, full, @loads)
    and (every name, load in @loads { load.sent == sent_to(plan, batches, name) })
    and @follows_overflows(plan)
    and every left in @unplaced {
      if left.place.code() is some(code) { left.count == forecast_for(batches, code) }
    }
}

pub spec fn Tally.is_right(self, plan: Plan, full: Set<Text>, batches: [Batch]) -> Bool {
  @accounts_for(plan, full, batches) and every name: Text { not @is_overfull(name) }
}

// The report adds up the unplaced parcels, and names each loop's first chute.
pub spec fn Tally.can_be_shown(self) -> Bool {
  @unplaced.sum(left => left.count) <= i128.max_value() and every left in @unplaced {
    if left.place is :in_loop(names) { not names.is_empty() }
  }
}

fn empty_loads(chutes: Chutes, full: Set<Text>) -> Map<Text, Load> {
  claim has_right_limits(chutes, full, result)
  claim every _, load in result { load.sent == 0 and load.holds == 0 }

  var loads = Map<Text, Load>()
  for name, chute in chutes {
    limit: Limit = match chute.capacity {
      _ if full.has(name) => :already_full
      some(capacity) => :capacity(capacity)
      none => :no_limit
    }

    loads[name] = Load { limit }
  }

  loads
}

type Destination = chute(Text) | nowhere(Place)

fn destination(router: Router, code: Code) -> Destination {
  claim every name: Text { goes_to(router.plan, code, name) == (result == :chute(name)) }
  claim if result is :chute(name) { router.plan.chutes.has(name) }
  claim if result is :nowhere(place) { is_unrouted(router.plan, place) and place.code() == code }
  claim every place: Place {
    if is_unrouted(router.plan, place) and place.code() == code { result == :nowhere(place) }
  }

  prefix = router.winning_prefix(code) else return :nowhere(:no_rule(code))
  match router.targets[prefix] {
    :conflict => :nowhere(:conflict(code))
    :chute(name) => :chute(name)
  }
}

// Piles each batch on its rule's chute, with or without room, and leaves those that have no chute.
fn send(router: Router, full: Set<Text>, batches: [Batch]) -> Tally {
  claim never panics
  claim result.accounts_for(router.plan, full, batches)

  var loads = empty_loads(router.plan.chutes, full), unrouted = Map<Place, Total>()
  for at, batch in batches {
    invariant has_right_limits(router.plan.chutes, full, loads)
    invariant every name, load in loads {
      load.sent == sent_to(router.plan, batches[..at], name) and load.holds == load.sent
    }

    invariant every _, load in loads { load.sent <= at * max_count }
    invariant every place, count in unrouted {
      is_unrouted(router.plan, place) and count <= at * max_count
    }

    invariant every place: Place {
      if is_unrouted(router.plan, place) and place.code() is some(code) {
        (unrouted.get(place) else 0) == forecast_for(batches[..at], code)
      }
    }

    invariant loads.values().sum(load => load.holds) + unrouted.values().sum()
      == batches[..at].sum(done => done.count)

    match destination(router, batch.code) {
      :nowhere(place) => unrouted.get_or_insert(place, 0) += batch.count
      :chute(name) => {
        edit load = loads[name]
        load.sent += batch.count
        load.holds += batch.count
      }
    }
  }

  Tally { loads, unplaced: without_zeros(unrouted) }
}

fn without_zeros(counts: Map<Place, Total>) -> List<Unplaced> {
  claim result.sum(left => left.count) == counts.values().sum()
  claim every left in result { left.count > 0 and counts.get(left.place) == left.count }

  counts.filter_map((place, count) => if count > 0 { Unplaced { count, place } } else { none })
}

// Removes the parcels that there's no room for, and returns their number.
fn Load.shed(edit self) -> Total {
  kept: Total = match @limit {
    :no_limit => @holds
    :capacity(capacity) => min(@holds, capacity)
    :already_full => 0
  }

  replace(edit @holds, kept) - kept
}

// A tally whose parcels are still on their way.
type Shift { plan: read Plan, full: read Set<Text>, batches: [Batch], tally: Tally }
  claim @tally.accounts_for(@plan, @full, @batches)

spec fn ends_chain(chutes: Chutes, name: Text) -> Bool {
  chutes.get(name) is some(chute) and not (chute.overflow is some(next) and chutes.has(next))
}

// Moves what a chute has no room for to its overflow, if that's a chute.
fn Shift.spill(edit self, name: Text) {
  proved require @plan.chutes.has(name)

  claim never panics
  claim every other: Text {
    if @tally.is_overfull(other) {
      ((old @tally).is_overfull(other) and (other != name or ends_chain(@plan.chutes, name)))
        or ((old @tally).is_overfull(name) and overflows_to(@plan.chutes, name, other))
    }
  }

  claim every other: Text {
    if @tally.has_room(other) { (old @tally).has_room(other) }
  }

  if @plan.chutes[name].overflow is some(next) and @plan.chutes.has(next) {
    proof sum_bounds(@batches, batch => batch.count, 0, max_count)
    count = @tally.loads[name].shed()
    prove @tally.loads[next].holds <= @tally.loads.values().sum(load => load.holds)
    @tally.loads[next].holds += count
    @tally.moves = proof_only(@tally.moves + [Move { from: name, to: next, count }])
    prove every other: Text {
      if @tally.has_room(other) { (old @tally).has_room(other) }
    }
  }
}

// Gives up on what a chute has no room for.
fn Shift.leave(edit self, name: Text, take place: Place) {
  proved require @plan.chutes.has(name) and place.is_at(name)
  proved require if @tally.is_overfull(name) { @tally.is_dead_end(@plan, place) }

  claim never panics
  claim every other: Text {
    if @tally.is_overfull(other) { (old @tally).is_overfull(other) and other != name }
  }

  count = @tally.loads[name].shed()
  if count > 0 { @tally.unplaced.push(Unplaced { count, place }) }
  prove every other: Text { @tally.has_room(other) == (old @tally).has_room(other) }
}

fn Shift.run_chains(edit self, loops: [Loop]) {
  proved require overflow.are_all_loops(@plan.chutes, loops)

  claim never panics
  claim every name: Text {
    if @tally.is_overfull(name) { is_in_loop(loops, name) }
  }

  chutes = @plan.chutes
  order = overflow.downstream_first(chutes, loops)
  for at, name in reverse order {
    invariant every other: Text {
      if @tally.is_overfull(other) {
        order[..at].has(other) or is_in_loop(loops, other) or ends_chain(chutes, other)
      }
    }

    @spill(name)
  }

  for name, chute in chutes {
    invariant every other: Text {
      if @tally.is_overfull(other) {
        is_in_loop(loops, other) or (ends_chain(chutes, other) and _rest.has(other))
      }
    }

    match chute.overflow {
      none => @leave(name, :no_overflow(name))
      some(next) => if not chutes.has(next) { @leave(name, :unknown_overflow(name, next)) }
    }
  }
}

// One lap brings all the extra parcels to the loop's first chute, and a second offers them to each
// of the others.
fn Shift.run_loop(edit self, names: Loop) {
  proved require is_loop(@plan.chutes, names)

  claim never panics
  claim every other: Text {
    if @tally.is_overfull(other) { (old @tally).is_overfull(other) and not names.has(other) }
  }

  for at, name in names {
    invariant every other: Text {
      if @tally.is_overfull(other) {
        other == names[if at < names.size { at } else { 0 }]
          or ((old @tally).is_overfull(other) and not names[..at].has(other))
      }
    }

    prove overflows_to(@plan.chutes, name, names[if at + 1 < names.size { at + 1 } else { 0 }])
    @spill(name)
  }

  for at, name in names {
    invariant every other: Text {
      if @tally.is_overfull(other) {
        (other == names[if at < names.size { at } else { 0 }]
            and every passed in names[..at] { not @tally.has_room(passed) })
          or ((old @tally).is_overfull(other) and not names.has(other))
      }
    }

    prove overflows_to(@plan.chutes, name, names[if at + 1 < names.size { at + 1 } else { 0 }])
    @spill(name)
  }

  @leave(names[0], :in_loop(names))
}

pub fn tally(router: Router, full: Set<Text>, loops: [Loop], batches: [Batch]) -> Tally {
  proved require overflow.are_all_loops(router.plan.chutes, loops)

  claim terminates
  claim never panics
  claim result.is_right(router.plan, full, batches)
  claim result.can_be_shown()

  var shift = Shift { plan: router.plan, full, batches, tally: send(router, full, batches) }
  shift.run_chains(loops)
  for at, names in loops {
    invariant every name: Text {
      if shift.tally.is_overfull(name) { is_in_loop(loops[at..], name) }
    }

    shift.run_loop(names)
  }

  prove shift.tally.loads.values().sum(load => load.holds) >= 0
  prove shift.tally.total() <= i128.max_value()
  shift.tally
}

// Whether `other` has each of the plan's chutes and rules, on whatever line.
pub spec fn has_lines_of(other: Plan, plan: Plan) -> Bool {
  routing.has_rules_of(other, plan) and every name, chute in plan.chutes {
    other.chutes.get(name) is some(twin)
      and twin.overflow == chute.overflow
      and twin.capacity == chute.capacity
  }
}

// Reordering the plan or the forecast doesn't change what any chute is sent, or what it holds.
pub proof fn order_is_ignored(
  first: Plan,
  second: Plan,
  full: Set<Text>,
  batches: [Batch],
  reordered: [Batch],
  a: Tally,
  b: Tally,
) {
  require has_lines_of(first, second),
    has_lines_of(second, first),
    is_permutation(batches, reordered)
  require a.is_right(first, full, batches), b.is_right(second, full, reordered)

  claim every name: Text { a.loads.get(name) == b.loads.get(name) }

  prove every name: Text {
    sent_to(first, batches, name) == sent_to(second, reordered, name)
  } by {
    same_parcels_are_sent(first, second, batches, reordered, name)
  }

  same_overflows_are_followed(first, second, b)
  holds_no_more(first, a, b)
  holds_no_more(first, b, a)
}
