// The served codes that the supervisor wants to look at, chosen by how they begin.
import unicode
import ./postcode { Code }

pub type Area {
  pub readonly prefixes: Set<Code>,
  longest_size: Size,  // No prefix is longer, so a search can stop here.
}
  claim every prefix in @prefixes { prefix.size <= @longest_size }

fn Area.new(prefixes: [Code]) -> Area {
  claim every prefix: Code { result.prefixes.has(prefix) == prefixes.has(prefix) }

  var longest_size: Size = 0
  for prefix in prefixes { longest_size = max(longest_size, prefix.size) }
  Area { prefixes: Set.of(prefixes), longest_size }
}

pub spec fn Area.covers(self, code: Code) -> Bool {
  any prefix in @prefixes { code.starts_with(prefix) }
}

// Looking up a code's beginnings takes the same time however many prefixes there are.
pub fn Area.has(self, code: Code) -> Bool {
  claim result == @covers(code)

  for size in 0..min(code.size, @longest_size) + 1 {
    invariant every prefix in @prefixes {
      if code.starts_with(prefix) { prefix.size >= size }
    }

    if @prefixes.has(code[..size]) { return true }
  }

  false
}

pub spec fn begins_any(prefix: Code, codes: [Code]) -> Bool {
  any code in codes { code.starts_with(prefix) }
}

// Returns the prefixes that begin at least one of the codes.
fn Area.prefixes_in_use(self, codes: [Code]) -> Set<Code> {
  claim every prefix: Code {
    result.has(prefix) == (@prefixes.has(prefix) and begins_any(prefix, codes))
  }

  var in_use = Set<Code>()
  for code in codes {
    spec before = in_use
    for size in 0..min(code.size, @longest_size) + 1 {
      invariant every prefix: Code {
        in_use.has(prefix)
          == (before.has(prefix)
            or (@prefixes.has(prefix) and code.starts_with(prefix) and prefix.size < size))
      }

      if @prefixes.has(code[..size]) { in_use.add(code[..size]) }
    }
  }

  in_use
}

// The failure of `select`. It has a message for each refused prefix, in the order they were typed.
pub data BadPrefixes { messages: List<Text> }

const blank = "is blank"
const bad_character = "can only have the letters A to Z, digits, hyphens and spaces"
const unserved = "begins no served code"

fn why_refused(typed: Str, in_use: Set<Code>) -> Text? {
  claim (result is none) == (postcode.parse_beginning(typed) is some(prefix) and in_use.has(prefix))

  match postcode.parse_beginning(typed) {
    some(prefix) => if in_use.has(prefix) { none } else { unserved }
    none => if unicode.trim(typed).is_empty() { blank } else { bad_character }
  }
}

// A prefix that begins no served code is refused, since it's probably mistyped.
pub fn select(arguments: [Text], served: [Code]) -> Area {
  claim succeeds == every typed in arguments {
    postcode.parse_beginning(typed) is some(prefix) and begins_any(prefix, served)
  }

  claim if succeeds {
    every prefix: Code {
      result.prefixes.has(prefix)
        == any typed in arguments { postcode.parse_beginning(typed) == prefix }
    }
  }

  area = Area(arguments.filter_map(typed => postcode.parse_beginning(typed)))
  in_use = area.prefixes_in_use(served)
  messages =
    arguments.filter_map(typed => "the prefix \"{typed}\" {try why_refused(typed, in_use)}")
  if not messages.is_empty() { fail BadPrefixes { messages } }
  area
}
