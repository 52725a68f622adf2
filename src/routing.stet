// Finds the prefix that wins a postcode, and the chutes that it sends parcels to.
import ./plan { Plan }
import ./postcode { Code }

// Whether the plan has a valid rule that sends this prefix to this chute.
pub spec fn sends(plan: Plan, prefix: Str, chute: Str) -> Bool {
  plan.chutes.has(chute)
    and any rule in plan.rules { rule.prefix == prefix and rule.chute == chute }
}

// Whether the plan has a valid rule for this prefix.
pub spec fn is_valid_prefix(plan: Plan, prefix: Str) -> Bool {
  any rule in plan.rules { rule.prefix == prefix and plan.chutes.has(rule.chute) }
}

// Whether two valid rules send this prefix to different chutes.
pub spec fn disagrees(plan: Plan, prefix: Str) -> Bool {
  any a in plan.rules {
    any b in plan.rules {
      a.prefix == prefix
        and b.prefix == prefix
        and a.chute != b.chute
        and plan.chutes.has(a.chute)
        and plan.chutes.has(b.chute)
    }
  }
}

// Whether any valid rule matches the code.
pub spec fn is_covered(plan: Plan, code: Str) -> Bool {
  any rule in plan.rules {
    plan.chutes.has(rule.chute) and code.starts_with(rule.prefix)
  }
}

// Whether this is the longest valid prefix that the code begins with.
pub spec fn is_longest(plan: Plan, prefix: Str, code: Str) -> Bool {
  is_valid_prefix(plan, prefix) and code.starts_with(prefix) and every rule in plan.rules {
    if plan.chutes.has(rule.chute) and code.starts_with(rule.prefix) {
      rule.prefix.size <= prefix.size
    }
  }
}

pub proof fn longest_is_unique(plan: Plan, code: Str, a: Str, b: Str) {
  about is_longest(plan, a, code), is_longest(plan, b, code)
  claim if is_longest(plan, a, code) and is_longest(plan, b, code) { a == b }
}

// Where a prefix's valid rules send parcels.
pub type Target = chute(Text) | conflict

// A plan, with its valid rules indexed by prefix.
pub type Router {
  pub readonly plan: Plan,
  pub readonly targets: Map<Code, Target>,
  longest_size: Size,  // No valid prefix is longer, so a search can start here.
}
  claim every rule in @plan.rules {
    if @plan.chutes.has(rule.chute) {
      rule.prefix.size <= @longest_size and match @targets.get(rule.prefix) {
        some(:chute(chute)) => chute == rule.chute
        some(:conflict) => true
        none => false
      }
    }
  }
  claim every prefix, target in @targets {
    match target {
      :chute(chute) => sends(@plan, prefix, chute)
      :conflict => disagrees(@plan, prefix)
    }
  }

pub fn Router.new(plan: Plan) -> Router {
  claim identical(result.plan, plan)

  var targets = Map<Code, Target>(), longest_size: Size = 0
  for rule in plan.rules {
    if not plan.is_valid(rule) { continue }
    longest_size = max(longest_size, rule.prefix.size)
    match targets.get(rule.prefix) {
      none => targets[rule.prefix] = :chute(rule.chute)
      some(:chute(chute)) if chute != rule.chute => targets[rule.prefix] = :conflict
      some(_) => {}
    }
  }

  Router { plan, targets, longest_size }
}

pub fn Router.winning_prefix(self, code: Code) -> Code? {
  claim (result is not none) == is_covered(@plan, code)
  claim if result is some(prefix) { is_longest(@plan, prefix, code) and @targets.has(prefix) }

  for size in reverse 0..min(code.size, @longest_size) + 1 {
    if @targets.has(code[..size]) { return code[..size] }
  }

  none
}

// Whether `other` has each of the plan's rules, on whatever line.
pub spec fn has_rules_of(other: Plan, plan: Plan) -> Bool {
  every rule in plan.rules {
    any twin in other.rules { twin.prefix == rule.prefix and twin.chute == rule.chute }
  }
}

// Reordering or repeating the rules doesn't change any code's prefix, or where that leads.
pub proof fn order_is_ignored(a: Router, b: Router, code: Code) {
  require a.plan.chutes == b.plan.chutes, has_rules_of(a.plan, b.plan), has_rules_of(b.plan, a.plan)

  claim a.winning_prefix(code) == b.winning_prefix(code)
  claim if a.winning_prefix(code) is some(prefix) { a.targets.get(prefix) == b.targets.get(prefix) }
}
