// Works out why each rule that never wins doesn't.
import ./checker { Findings, Route }
import ./plan { Plan, Rule }
import ./postcode { Code }
import ./routing { is_longest }

pub type Reason = unknown_chute | beaten_by(prefix: Text) | no_match

pub spec fn is_true_reason(plan: Plan, served: [Code], rule: Rule, reason: Reason) -> Bool {
  match reason {
    :unknown_chute => not plan.chutes.has(rule.chute)
    :beaten_by(prefix) => plan.chutes.has(rule.chute)
      and prefix.size > rule.prefix.size
      and any code in served {
        code.starts_with(rule.prefix) and is_longest(plan, prefix, code)
      }
    :no_match => plan.chutes.has(rule.chute)
      and every code in served { not code.starts_with(rule.prefix) }
  }
}

fn sorted_winners(routes: [Route]) -> List<Str> {
  claim result.is_sorted()
  claim every winner in result {
    any route in routes { route.prefix() == winner }
  }

  claim every route in routes {
    if route.prefix() is some(winner) { result.has(winner) }
  }

  Set.of(routes.filter_map(route => route.prefix())).keys().sorted()
}

fn first_beginning_with(winners: [Str], prefix: Str) -> Text? {
  proved require winners.is_sorted()

  claim if result is some(winner) { winners.has(winner) and winner.starts_with(prefix) }
  claim if result is none {
    every winner in winners { not winner.starts_with(prefix) }
  }

  // In sorted order, the texts that begin with a prefix come directly after where it would be.
  at = winners.partition_point(winner => winner < prefix)
  prove every i, winner in winners {
    if winner.starts_with(prefix) { at <= i and winners[at].starts_with(prefix) }
  }

  next = try winners.get(at)
  if next.starts_with(prefix) { next } else { none }
}

// Whether the reason agrees with the invalid rules, and with the prefixes that won.
pub spec fn fits_findings(findings: Findings, rule: Rule, reason: Reason) -> Bool {
  (reason is :unknown_chute) == findings.invalid_rules.has(rule) and match reason {
    :unknown_chute => true
    :beaten_by(winner) => winner.starts_with(rule.prefix)
      and any route in findings.routes { route.prefix() == winner }
    :no_match => every route in findings.routes {
      if route.prefix() is some(winner) { not winner.starts_with(rule.prefix) }
    }
  }
}

// Returns a reason for each of the unused rules, in their order.
pub fn for_unused_rules(findings: Findings) -> List<Reason> {
  claim result.size == findings.unused_rules.size
  claim every i, rule in findings.unused_rules { fits_findings(findings, rule, result[i]) }

  invalid = Set.of(findings.invalid_rules)
  winners = sorted_winners(findings.routes)
  findings.unused_rules.map(rule => {
    if invalid.has(rule) { return Reason.unknown_chute }

    // If a served code matches the rule, the prefix that wins it begins with the rule's.
    winner = first_beginning_with(winners, rule.prefix) else return Reason.no_match
    Reason.beaten_by(winner)
  })
}

// A reason that fits the findings is true of the plan and the served codes.
pub proof fn reason_is_true(
  plan: Plan,
  served: List<Code>,
  full: Set<Text>,
  rule: Rule,
  reason: Reason,
) {
  claim if checker.check(plan, served, full) returns findings
      and findings.unused_rules.has(rule)
      and fits_findings(findings, rule, reason) {
    is_true_reason(plan, served, rule, reason)
  }

  if checker.check(plan, served, full) returns findings
      and findings.unused_rules.has(rule)
      and plan.chutes.has(rule.chute) {
    prove every i, route in findings.routes {
      if route.prefix() is some(winner) and winner.starts_with(rule.prefix) {
        is_longest(plan, winner, served[i])
          and served[i].starts_with(rule.prefix)
          and winner != rule.prefix
          and winner.size > rule.prefix.size
      }
    }
  }
}
