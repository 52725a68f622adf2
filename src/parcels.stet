// Works out where the forecast's parcels end up.
//
// All the parcels are first piled on the chutes that the rules send them to. Then each chute passes
// on what it has no room for, so a chain is followed once, however many chutes feed it.
import ./forecast { Batch, Total, forecast_for, max_count }
import ./overflow { Loop, ends_chain, is_in_loop, is_loop, overflows_to }
import ./plan { Chutes, Plan }
import ./postcode { Code }
import ./routing { Router }
import ./tally {
  Limit, Load, Move, Place, Tally, Unplaced, goes_to, has_right_limits, is_unrouted, sent_to,
}

fn empty_loads(chutes: Chutes, full: Set<Text>) -> Map<Text, Load> {
  claim has_right_limits(chutes, full, result)
  claim every _, load in result { load.sent == 0 and load.holds == 0 }

  var loads = Map<Text, Load>()
  for name, chute in chutes {
    limit: Limit = match chute.capacity {
      _ if full.has(name) => :already_full
      some(capacity) => :capacity(capacity)
      none => :no_limit
    }

    loads[name] = Load { limit }
  }

  loads
}

type Destination = chute(Text) | nowhere(Place)

fn destination(router: Router, code: Code) -> Destination {
  claim every name: Text { goes_to(router.plan, code, name) == (result == :chute(name)) }
  claim if result is :chute(name) { router.plan.chutes.has(name) }
  claim if result is :nowhere(place) { is_unrouted(router.plan, place) and place.code() == code }
  claim every place: Place {
    if is_unrouted(router.plan, place) and place.code() == code { result == :nowhere(place) }
  }

  prefix = router.winning_prefix(code) else return :nowhere(:no_rule(code))
  match router.targets[prefix] {
    :conflict => :nowhere(:conflict(code))
    :chute(name) => :chute(name)
  }
}

// Piles each batch on its rule's chute, with or without room, and leaves those that have no chute.
fn send(router: Router, full: Set<Text>, batches: [Batch]) -> Tally {
  claim never panics
  claim result.accounts_for(router.plan, full, batches)

  var loads = empty_loads(router.plan.chutes, full), unrouted = Map<Place, Total>()
  for at, batch in batches {
    invariant has_right_limits(router.plan.chutes, full, loads)
    invariant every name, load in loads {
      load.sent == sent_to(router.plan, batches[..at], name) and load.holds == load.sent
    }

    invariant every _, load in loads { load.sent <= at * max_count }
    invariant every place, count in unrouted {
      is_unrouted(router.plan, place) and count <= at * max_count
    }

    invariant every place: Place {
      if is_unrouted(router.plan, place) and place.code() is some(code) {
        (unrouted.get(place) else 0) == forecast_for(batches[..at], code)
      }
    }

    invariant loads.values().sum(load => load.holds) + unrouted.values().sum()
      == batches[..at].sum(done => done.count)

    match destination(router, batch.code) {
      :nowhere(place) => unrouted.get_or_insert(place, 0) += batch.count
      :chute(name) => {
        edit load = loads[name]
        load.sent += batch.count
        load.holds += batch.count
      }
    }
  }

  Tally { loads, unplaced: without_zeros(unrouted) }
}

fn without_zeros(counts: Map<Place, Total>) -> List<Unplaced> {
  claim result.sum(left => left.count) == counts.values().sum()
  claim every left in result { left.count > 0 and counts.get(left.place) == left.count }

  counts.filter_map((place, count) => if count > 0 { Unplaced { count, place } } else { none })
}

// Removes the parcels that there's no room for, and returns their number.
fn shed(edit load: Load) -> Total {
  kept: Total = match load.limit {
    :no_limit => load.holds
    :capacity(capacity) => min(load.holds, capacity)
    :already_full => 0
  }

  replace(edit load.holds, kept) - kept
}

// A tally whose parcels are still on their way.
type Shift { plan: read Plan, full: read Set<Text>, batches: [Batch], tally: Tally }
  claim @tally.accounts_for(@plan, @full, @batches)

// Moves what a chute has no room for to its overflow, if that's a chute.
fn Shift.spill(edit self, name: Text) {
  proved require @plan.chutes.has(name)

  claim never panics
  claim every other: Text {
    if @tally.is_overfull(other) {
      ((old @tally).is_overfull(other) and (other != name or ends_chain(@plan.chutes, name)))
        or ((old @tally).is_overfull(name) and overflows_to(@plan.chutes, name, other))
    }
  }

  claim every other: Text {
    if @tally.has_room(other) { (old @tally).has_room(other) }
  }

  if @plan.chutes[name].overflow is some(next) and @plan.chutes.has(next) {
    proof sum_bounds(@batches, batch => batch.count, 0, max_count)
    count = shed(edit @tally.loads[name])
    prove @tally.loads[next].holds <= @tally.loads.values().sum(load => load.holds)
    @tally.loads[next].holds += count
    @tally.moves = proof_only(@tally.moves + [Move { from: name, to: next, count }])
    prove every other: Text {
      if @tally.has_room(other) { (old @tally).has_room(other) }
    }
  }
}

// Gives up on what a chute has no room for.
fn Shift.leave(edit self, name: Text, take place: Place) {
  proved require @plan.chutes.has(name) and place.is_at(name)
  proved require if @tally.is_overfull(name) { @tally.is_dead_end(@plan, place) }

  claim never panics
  claim every other: Text {
    if @tally.is_overfull(other) { (old @tally).is_overfull(other) and other != name }
  }

  count = shed(edit @tally.loads[name])
  if count > 0 { @tally.unplaced.push(Unplaced { count, place }) }
  prove every other: Text { @tally.has_room(other) == (old @tally).has_room(other) }
}

fn Shift.run_chains(edit self, loops: [Loop]) {
  proved require overflow.are_all_loops(@plan.chutes, loops)

  claim never panics
  claim every name: Text {
    if @tally.is_overfull(name) { is_in_loop(loops, name) }
  }

  chutes = @plan.chutes
  order = overflow.downstream_first(chutes, loops)
  for at, name in reverse order {
    invariant every other: Text {
      if @tally.is_overfull(other) {
        order[..at].has(other) or is_in_loop(loops, other) or ends_chain(chutes, other)
      }
    }

    @spill(name)
  }

  for name, chute in chutes {
    invariant every other: Text {
      if @tally.is_overfull(other) {
        is_in_loop(loops, other) or (ends_chain(chutes, other) and _rest.has(other))
      }
    }

    match chute.overflow {
      none => @leave(name, :no_overflow(name))
      some(next) => if not chutes.has(next) { @leave(name, :unknown_overflow(name, next)) }
    }
  }
}

// One lap brings all the extra parcels to the loop's first chute, and a second offers them to each
// of the others.
fn Shift.run_loop(edit self, names: Loop) {
  proved require is_loop(@plan.chutes, names)

  claim never panics
  claim every other: Text {
    if @tally.is_overfull(other) { (old @tally).is_overfull(other) and not names.has(other) }
  }

  for at, name in names {
    invariant every other: Text {
      if @tally.is_overfull(other) {
        other == names[if at < names.size { at } else { 0 }]
          or ((old @tally).is_overfull(other) and not names[..at].has(other))
      }
    }

    prove overflows_to(@plan.chutes, name, names[if at + 1 < names.size { at + 1 } else { 0 }])
    @spill(name)
  }

  for at, name in names {
    invariant every other: Text {
      if @tally.is_overfull(other) {
        (other == names[if at < names.size { at } else { 0 }]
            and every passed in names[..at] { not @tally.has_room(passed) })
          or ((old @tally).is_overfull(other) and not names.has(other))
      }
    }

    prove overflows_to(@plan.chutes, name, names[if at + 1 < names.size { at + 1 } else { 0 }])
    @spill(name)
  }

  @leave(names[0], :in_loop(names))
}

pub fn tally(router: Router, full: Set<Text>, loops: [Loop], batches: [Batch]) -> Tally {
  proved require overflow.are_all_loops(router.plan.chutes, loops)

  claim terminates
  claim never panics
  claim result.is_right(router.plan, full, batches)
  claim result.can_be_shown()

  var shift = Shift { plan: router.plan, full, batches, tally: send(router, full, batches) }
  shift.run_chains(loops)
  for at, names in loops {
    invariant every name: Text {
      if shift.tally.is_overfull(name) { is_in_loop(loops[at..], name) }
    }

    shift.run_loop(names)
  }

  prove shift.tally.loads.values().sum(load => load.holds) >= 0
  prove shift.tally.total() <= i128.max_value()
  shift.tally
}
