// Works out where each served code would land, and what's wrong with the plan.
import ./forecast { Batch, Total }
import ./overflow { Journey, Loop }
import ./parcels
import ./plan { Plan, Rule }
import ./postcode { Code }
import ./routing { Router, disagrees, is_covered, is_longest, sends }
import ./tally { Tally }
import ./unserved

pub type Outcome =
  | no_rule
  | conflict(prefix: Code)
  | sent(prefix: Code, chute: Text, journey: Journey)

pub data Route { code: Code, outcome: Outcome }

pub spec fn is_right_route(plan: Plan, full: Set<Text>, route: Route) -> Bool {
  match route.outcome {
    :no_rule => not is_covered(plan, route.code)
    :conflict(prefix) => is_longest(plan, prefix, route.code) and disagrees(plan, prefix)
    :sent(prefix, chute, journey) => is_longest(plan, prefix, route.code)
      and sends(plan, prefix, chute)
      and not disagrees(plan, prefix)
      and overflow.is_journey(plan.chutes, full, chute, journey)
  }
}

fn route(router: Router, full: Set<Text>, code: Code) -> Route {
  claim result.code == code and is_right_route(router.plan, full, result)
  claim result.is_stranded() == only_reaches_full(router.plan, full, code)

  prefix = router.winning_prefix(code) else return Route { code, outcome: :no_rule }
  outcome: Outcome = match router.targets[prefix] {
    :conflict => :conflict(prefix)
    :chute(chute) => :sent(prefix, chute, overflow.follow(router.plan.chutes, full, chute))
  }

  Route { code, outcome }
}

fn route_all(router: Router, full: Set<Text>, served: [Code]) -> List<Route> {
  claim result.size == served.size
  claim every i, found in result {
    found.code == served[i] and is_right_route(router.plan, full, found)
  }

  claim every found in result {
    found.is_stranded() == only_reaches_full(router.plan, full, found.code)
  }

  served.map(code => route(router, full, code))
}

pub fn Route.prefix(self) -> Str? {
  match @outcome {
    :no_rule => none
    :conflict(prefix) | :sent(prefix, _, _) => prefix
  }
}

fn Route.is_stranded(self) -> Bool {
  @outcome is :sent(_, _, journey) and journey.end is not :lands(_)
}

// Whether the code is sent to a chute, but there's no room there or anywhere that it overflows to.
pub spec fn only_reaches_full(plan: Plan, full: Set<Text>, code: Code) -> Bool {
  any rule in plan.rules {
    plan.chutes.has(rule.chute)
      and is_longest(plan, rule.prefix, code)
      and not disagrees(plan, rule.prefix)
      and not overflow.leads_to_room(plan.chutes, full, rule.chute)
  }
}

fn stranded_codes(routes: [Route]) -> List<Code> {
  claim every code: Code {
    result.has(code) == any found in routes { found.code == code and found.is_stranded() }
  }

  routes.filter(found => found.is_stranded()).map(found => found.code)
}

pub data UnknownOverflow { line: Int, chute: Text, overflow: Text }

pub spec fn is_unknown_overflow(plan: Plan, found: UnknownOverflow) -> Bool {
  plan.chutes.get(found.chute) is some(chute)
    and chute.line == found.line
    and chute.overflow == found.overflow
    and not plan.chutes.has(found.overflow)
}

fn unknown_overflows(plan: Plan) -> List<UnknownOverflow> {
  claim every found: UnknownOverflow { result.has(found) == is_unknown_overflow(plan, found) }
  claim result.all_distinct(found => found.chute)

  plan.chutes.filter_map((name, chute) => {
    target = try chute.overflow
    if plan.chutes.has(target) { return none }
    UnknownOverflow { line: chute.line, chute: name, overflow: target }
  })
}

pub data Findings {
  routes: List<Route>,
  uncovered: List<Code>,
  invalid_rules: List<Rule>,
  conflicting_rules: List<Rule>,
  unused_rules: List<Rule>,
  unknown_overflows: List<UnknownOverflow>,
  loops: List<Loop>,
  stranded: List<Code>,  // These have a chute, but it's full and so is all that it overflows to.
  tally: Tally?,  // This is none if there's no forecast.
  unserved: Map<Code, Total>,  // The forecast's parcels for each code that isn't served.
}

fn Findings.has_unplaced_parcels(self) -> Bool {
  @tally is some(tally) and not tally.unplaced.is_empty()
}

pub fn Findings.is_fine(self) -> Bool {
  @uncovered.is_empty()
    and @invalid_rules.is_empty()
    and @conflicting_rules.is_empty()
    and @unused_rules.is_empty()
    and @unknown_overflows.is_empty()
    and @loops.is_empty()
    and @stranded.is_empty()
    and @unserved.is_empty()
    and not @has_unplaced_parcels()
}

pub spec fn Findings.can_be_shown(self) -> Bool {
  (every names in @loops { not names.is_empty() })
    and if @tally is some(tally) { tally.can_be_shown() }
}

pub spec fn ever_wins(plan: Plan, served: [Code], rule: Rule) -> Bool {
  plan.chutes.has(rule.chute) and any code in served { is_longest(plan, rule.prefix, code) }
}

fn winning_prefixes(routes: [Route]) -> Set<Text> {
  claim every prefix: Text {
    result.has(prefix) == any found in routes { found.prefix() == prefix }
  }

  var prefixes = Set<Text>()
  for found in routes {
    if found.prefix() is some(prefix) { prefixes.add(prefix) }
  }

  prefixes
}

fn unused_rules(plan: Plan, served: [Code], routes: [Route]) -> List<Rule> {
  proved require routes.size == served.size
  proved require every i, found in routes {
    found.code == served[i]
      and if found.prefix() is some(prefix) {
        is_longest(plan, prefix, found.code)
      } else {
        not is_covered(plan, found.code)
      }
  }

  claim every rule: Rule {
    result.has(rule) == (plan.rules.has(rule) and not ever_wins(plan, served, rule))
  }

  winners = winning_prefixes(routes)
  plan.rules.filter(rule => not (plan.is_valid(rule) and winners.has(rule.prefix)))
}

// Whether each served code has its route, in their order.
pub spec fn Findings.has_right_routes(self, plan: Plan, served: [Code], full: Set<Text>) -> Bool {
  @routes.size == served.size and every i, found in @routes {
    found.code == served[i] and is_right_route(plan, full, found)
  }
}

// Whether the lists of codes with no rule, and of those that only reach full chutes, are exact.
pub spec fn Findings.has_right_codes(self, plan: Plan, served: [Code], full: Set<Text>) -> Bool {
  uncovered_is_exact = every code: Code {
    @uncovered.has(code) == (served.has(code) and not is_covered(plan, code))
  }

  uncovered_is_exact and every code: Code {
    @stranded.has(code) == (served.has(code) and only_reaches_full(plan, full, code))
  }
}

// Whether the lists of invalid, conflicting and unused rules are exact.
pub spec fn Findings.has_right_rules(self, plan: Plan, served: [Code]) -> Bool {
  every rule: Rule {
    @invalid_rules.has(rule) == (plan.rules.has(rule) and not plan.chutes.has(rule.chute))
      and @conflicting_rules.has(rule)
        == (plan.rules.has(rule) and plan.chutes.has(rule.chute) and disagrees(plan, rule.prefix))
      and @unused_rules.has(rule) == (plan.rules.has(rule) and not ever_wins(plan, served, rule))
  }
}

// Whether each unknown overflow and each loop is listed once, and nothing else is.
pub spec fn Findings.has_right_overflows(self, plan: Plan) -> Bool {
  unknown_is_exact = every found: UnknownOverflow {
    @unknown_overflows.has(found) == is_unknown_overflow(plan, found)
  }

  unknown_is_exact
    and @unknown_overflows.all_distinct(found => found.chute)
    and overflow.are_all_loops(plan.chutes, @loops)
    and overflow.has_no_repeats(@loops)
}

// Whether the tally and the unserved codes are the forecast's, or absent if there's no forecast.
pub spec fn Findings.has_right_parcels(
  self,
  plan: Plan,
  served: [Code],
  full: Set<Text>,
  batches: List<Batch>?,
) -> Bool {
  all = batches else return @tally is none and @unserved.is_empty()
  @tally is some(tally)
    and tally.is_right(plan, full, all)
    and unserved.are_unserved(served, all, @unserved)
}

// Whether the plan works for these codes and full chutes, leaving any forecast aside. This is about
// the inputs alone, and not the findings.
pub spec fn is_sound(plan: Plan, served: [Code], full: Set<Text>) -> Bool {
  codes_land = every code in served {
    is_covered(plan, code) and not only_reaches_full(plan, full, code)
  }

  rules_work = every rule in plan.rules {
    ever_wins(plan, served, rule) and not disagrees(plan, rule.prefix)
  }

  overflows_exist = every _, chute in plan.chutes {
    if chute.overflow is some(name) { plan.chutes.has(name) }
  }

  has_loop = any names: Loop { overflow.is_loop(plan.chutes, names) }
  codes_land and rules_work and overflows_exist and not has_loop
}

// The whole condition for calling a plan fine: it's sound, and every parcel that's forecast has
// somewhere to go and is for a served code.
pub spec fn has_no_problems(
  plan: Plan,
  served: [Code],
  full: Set<Text>,
  batches: List<Batch>?,
  tally: Tally?,
) -> Bool {
  is_sound(plan, served, full)
    and (if tally is some(counted) { counted.unplaced.is_empty() })
    and if batches is some(all) { unserved.serves_all(served, all) }
}

pub fn check(
  plan: Plan,
  served: [Code],
  full: Set<Text>,
  batches: List<Batch>? = none,
) -> Findings {
  claim terminates
  claim never panics
  claim result.can_be_shown()

  claim result.has_right_routes(plan, served, full)
  claim result.has_right_codes(plan, served, full)
  claim result.has_right_rules(plan, served)
  claim result.has_right_overflows(plan)
  claim result.has_right_parcels(plan, served, full, batches)

  // Wherever parcels could ride forever, a loop is shown.
  claim every trap: List<Text> {
    if not trap.is_empty() and overflow.is_trap(plan.chutes, trap) {
      overflow.reaches(result.loops, trap)
    }
  }

  // No chute is counted on for room that it hasn't got.
  claim if result.tally is some(tally) {
    every name, load in tally.loads {
      plan.chutes.get(name) is some(chute)
        and (load.holds == 0 or not full.has(name))
        and if chute.capacity is some(capacity) { load.holds <= capacity }
    }
  }

  // The verdict is exact. The two claims after this one rule out the harm of a wrong one.
  claim result.is_fine() == has_no_problems(plan, served, full, batches, result.tally)

  // A plan isn't called fine while a served code has no real chute with room to land in.
  claim if result.is_fine() {
    every found in result.routes {
      found.outcome is :sent(_, _, journey)
        and journey.end is :lands(name)
        and plan.chutes.has(name)
        and not full.has(name)
    }
  }

  // Nor is it called fine unless the chutes hold every parcel that's forecast.
  claim if result.is_fine() and batches is some(all) and result.tally is some(tally) {
    tally.loads.values().sum(load => load.holds) == all.sum(batch => batch.count)
  }

  router = Router(plan)
  routes = route_all(router, full, served)
  loops = overflow.find_loops(plan.chutes)
  findings = Findings {
    uncovered: routes.filter(found => found.outcome is :no_rule).map(found => found.code),
    invalid_rules: plan.rules.filter(rule => not plan.is_valid(rule)),
    conflicting_rules: plan.rules.filter(
      rule => plan.is_valid(rule) and router.targets[rule.prefix] is :conflict
    ),
    unused_rules: unused_rules(plan, served, routes),
    unknown_overflows: unknown_overflows(plan),
    stranded: stranded_codes(routes),
    tally: batches.map(all => parcels.tally(router, full, loops, all)),
    unserved: batches.map(all => unserved.find(served, all)) else Map(),
    loops,
    routes,
  }

  // The first entry of any list shows that the plan isn't sound.
  spec sound = is_sound(plan, served, full)
  prove if findings.uncovered.first() is some(code) { findings.uncovered.has(code) and not sound }
  prove if findings.stranded.first() is some(code) { findings.stranded.has(code) and not sound }
  prove if findings.invalid_rules.first() is some(rule) {
    findings.invalid_rules.has(rule) and not sound
  }

  prove if findings.conflicting_rules.first() is some(rule) {
    findings.conflicting_rules.has(rule) and not sound
  }

  prove if findings.unused_rules.first() is some(rule) {
    findings.unused_rules.has(rule) and not sound
  }

  prove if findings.unknown_overflows.first() is some(found) {
    findings.unknown_overflows.has(found) and not sound
  }

  prove if findings.loops.first() is some(found) {
    overflow.is_loop(plan.chutes, found) and not sound
  }

  findings
}
