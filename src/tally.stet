// A tally says where the forecast's parcels end up. This module defines what makes one right, and
// parcels.stet works one out.
import ./forecast { Batch, Total, forecast_for }
import ./overflow { Loop, ends_chain, is_loop, overflows_to }
import ./plan { Capacity, Chutes, Plan }
import ./postcode { Code }
import ./routing { disagrees, is_covered, is_longest }

part proofs/tally

pub type Limit = no_limit | capacity(Capacity) | already_full
pub data Load { limit: Limit, sent: Total = 0, holds: Total = 0 }

// Where parcels are left if they don't land.
pub type Place =
  | no_rule(Code)
  | conflict(Code)
  | no_overflow(chute: Text)
  | unknown_overflow(chute: Text, overflow: Text)
  | in_loop(Loop)

pub data Unplaced { count: Total, place: Place }

// Parcels that rode on from one chute to the next.
pub data Move { from: Text, to: Text, count: Total }

// The loads and the unplaced parcels are in the report's order.
pub data Tally {
  loads: Map<Text, Load>,
  unplaced: List<Unplaced>,
  moves: ProofOnly<List<Move>> = proof_only([]),
}

pub spec fn Tally.total(self) -> Int {
  @loads.values().sum(load => load.holds) + @unplaced.sum(left => left.count)
}

pub spec fn Tally.has_room(self, name: Text) -> Bool {
  @loads.get(name) is some(load) and match load.limit {
    :no_limit => true
    :capacity(capacity) => load.holds < capacity
    :already_full => false
  }
}

pub spec fn Tally.is_overfull(self, name: Text) -> Bool {
  @loads.get(name) is some(load) and match load.limit {
    :no_limit => false
    :capacity(capacity) => load.holds > capacity
    :already_full => load.holds > 0
  }
}

// Whether there's a load for just the plan's chutes, each with its own limit.
pub spec fn has_right_limits(chutes: Chutes, full: Set<Text>, loads: Map<Text, Load>) -> Bool {
  (every name, _ in chutes { loads.has(name) }) and every name, load in loads {
    chutes.get(name) is some(chute) and match load.limit {
      :no_limit => not full.has(name) and chute.capacity is none
      :capacity(capacity) => not full.has(name) and chute.capacity == capacity
      :already_full => full.has(name)
    }
  }
}

// Whether the rules send this code straight to this chute.
pub spec fn goes_to(plan: Plan, code: Code, chute: Text) -> Bool {
  plan.chutes.has(chute) and any rule in plan.rules {
    rule.chute == chute and is_longest(plan, rule.prefix, code) and not disagrees(plan, rule.prefix)
  }
}

pub spec fn sent_to(plan: Plan, batches: [Batch], chute: Text) -> Int {
  batches.sum(batch => if goes_to(plan, batch.code, chute) { batch.count } else { 0 })
}

pub spec fn Place.code(self) -> Code? {
  match self {
    :no_rule(code) | :conflict(code) => code
    else => none
  }
}

// Whether what's said of this place is true, so that parcels there can go no further.
pub spec fn Tally.is_dead_end(self, plan: Plan, place: Place) -> Bool {
  match place {
    :no_rule(_) | :conflict(_) => is_unrouted(plan, place)
    :no_overflow(name) =>
      plan.chutes.get(name) is some(chute) and chute.overflow is none and not @has_room(name)
    :unknown_overflow(name, next) =>
      overflows_to(plan.chutes, name, next) and not plan.chutes.has(next) and not @has_room(name)
    :in_loop(names) => is_loop(plan.chutes, names) and every name in names { not @has_room(name) }
  }
}

pub spec fn is_unrouted(plan: Plan, place: Place) -> Bool {
  match place {
    :no_rule(code) => not is_covered(plan, code)
    :conflict(code) => any rule in plan.rules {
      is_longest(plan, rule.prefix, code) and disagrees(plan, rule.prefix)
    }
    else => false
  }
}

// A loop's parcels are counted as they come back to its first chute.
pub spec fn Place.is_at(self, chute: Text) -> Bool {
  match self {
    :no_rule(_) | :conflict(_) => false
    :no_overflow(name) | :unknown_overflow(name, _) => name == chute
    :in_loop(names) => names.size > 0 and names[0] == chute
  }
}

pub spec fn Tally.rode_in(self, chute: Text) -> Int {
  @moves.sum(move => if move.to == chute { move.count } else { 0 })
}

pub spec fn Tally.rode_on(self, chute: Text) -> Int {
  @moves.sum(move => if move.from == chute { move.count } else { 0 })
}

pub spec fn Tally.left_at(self, chute: Text) -> Int {
  @unplaced.sum(left => if left.place.is_at(chute) { left.count } else { 0 })
}

// Whether the parcels got where they are along overflows, without passing a chute that has room.
pub spec fn Tally.follows_overflows(self, plan: Plan) -> Bool {
  is_balanced = every name, load in @loads {
    load.sent + @rode_in(name) == load.holds + @rode_on(name) + @left_at(name)
  }

  moves_are_forced = every move in @moves {
    overflows_to(plan.chutes, move.from, move.to)
      and plan.chutes.has(move.to)
      and (move.count == 0 or not @has_room(move.from))
  }

  is_balanced
    and moves_are_forced
    and every left in @unplaced { left.count > 0 and @is_dead_end(plan, left.place) }
}

// This holds at every step, even while some chutes are overfull.
pub spec fn Tally.accounts_for(self, plan: Plan, full: Set<Text>, batches: [Batch]) -> Bool {
  @total() == batches.sum(batch => batch.count)
    and has_right_limits(plan.chutes, full, @loads)
    and (every name, load in @loads { load.sent == sent_to(plan, batches, name) })
    and @follows_overflows(plan)
    and every left in @unplaced {
      if left.place.code() is some(code) { left.count == forecast_for(batches, code) }
    }
}

pub spec fn Tally.is_right(self, plan: Plan, full: Set<Text>, batches: [Batch]) -> Bool {
  @accounts_for(plan, full, batches) and every name: Text { not @is_overfull(name) }
}

// The report adds up the unplaced parcels, and names each loop's first chute.
pub spec fn Tally.can_be_shown(self) -> Bool {
  @unplaced.sum(left => left.count) <= i128.max_value() and every left in @unplaced {
    if left.place is :in_loop(names) { not names.is_empty() }
  }
}
