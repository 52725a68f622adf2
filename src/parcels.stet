// Works out where the forecast's parcels end up.
//
// All the parcels are first piled on the chutes that the rules send them to. Then each chute passes
// on what it has no room for, so a chain is followed once, however many chutes feed it.
import ./forecast { Batch }
import ./overflow { Loop }
import ./plan { Capacity, Chutes }
import ./postcode { Code }
import ./routing { Router }

// A number of parcels. It's wide enough that no forecast's counts can overflow it.
pub type Total = i128 where it >= 0

pub type Limit = no_limit | capacity(Capacity) | already_full
pub data Load { limit: Limit, sent: Total = 0, holds: Total = 0 }

// Where parcels are left if they don't land.
pub type Place =
  | no_rule(Code)
  | conflict(Code)
  | no_overflow(chute: Text)
  | unknown_overflow(chute: Text, overflow: Text)
  | in_loop(Loop)

pub data Unplaced { count: Total, place: Place }

// Both lists are in the report's order.
pub data Tally { loads: Map<Text, Load>, unplaced: List<Unplaced> }

fn empty_loads(chutes: Chutes, full: Set<Text>) -> Map<Text, Load> {
  var loads = Map<Text, Load>()
  for name, chute in chutes {
    limit: Limit = match chute.capacity {
      _ if full.has(name) => :already_full
      some(capacity) => :capacity(capacity)
      none => :no_limit
    }

    loads[name] = Load { limit }
  }

  loads
}

// Removes the parcels that there's no room for, and returns their number.
fn Load.shed(edit self) -> Total {
  kept: Total = match @limit {
    :no_limit => @holds
    :capacity(capacity) => min(@holds, capacity)
    :already_full => 0
  }

  replace(edit @holds, kept) - kept
}

fn Tally.leave(edit self, count: Total, take place: Place) {
  if count > 0 { @unplaced.push(Unplaced { count, place }) }
}

// Piles each batch on its rule's chute, with or without room, and leaves those that have no chute.
fn Tally.send(edit self, router: Router, batches: [Batch]) {
  var unrouted = Map<Place, Total>()
  for batch in batches {
    prefix = router.winning_prefix(batch.code) else {
      unrouted.get_or_insert(:no_rule(batch.code), 0) += batch.count
      continue
    }

    match router.targets[prefix] {
      :conflict => unrouted.get_or_insert(:conflict(batch.code), 0) += batch.count
      :chute(name) => {
        edit load = @loads[name]
        load.sent += batch.count
        load.holds += batch.count
      }
    }
  }

  for place, count in unrouted { @leave(count, place) }
}

// Moves what a chute has no room for to its overflow, if that's a chute.
fn Tally.spill(edit self, chutes: Chutes, name: Str) {
  if chutes[name].overflow is some(next) and chutes.has(next) {
    count = @loads[name].shed()
    @loads[next].holds += count
  }
}

fn Tally.run_chains(edit self, chutes: Chutes, loops: [Loop]) {
  for name in reverse overflow.downstream_first(chutes, loops) { @spill(chutes, name) }

  for name, chute in chutes {
    place: Place = match chute.overflow {
      none => :no_overflow(name)
      some(next) if not chutes.has(next) => :unknown_overflow(name, next)
      some(_) => continue
    }

    count = @loads[name].shed()
    @leave(count, place)
  }
}

fn Tally.run_lap(edit self, chutes: Chutes, names: Loop) {
  for name in names { @spill(chutes, name) }
}

// One lap brings all the extra parcels to the loop's first chute, and a second offers them to each
// of the others.
fn Tally.run_loop(edit self, chutes: Chutes, names: Loop) {
  @run_lap(chutes, names)
  @run_lap(chutes, names)
  count = @loads[names[0]].shed()
  @leave(count, :in_loop(names))
}

pub fn tally(router: Router, full: Set<Text>, loops: [Loop], batches: [Batch]) -> Tally {
  chutes = router.plan.chutes
  var counted = Tally { loads: empty_loads(chutes, full), unplaced: [] }
  counted.send(router, batches)
  counted.run_chains(chutes, loops)
  for names in loops { counted.run_loop(chutes, names) }
  counted
}
