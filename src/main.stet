// chutecheck PLAN CODES [--full CHUTE,...] [--parcels FILE] [--only PREFIX]...
//
// Reads a sort plan, the served postcodes and any forecast, and prints the report. Only this module
// uses ports.
import cli
import io
import unicode
import ./area { Area }
import ./checker
import ./forecast
import ./plan { Plan }
import ./postcode { Code }
import ./report
import ./served
import ./source

// Shows where each served postcode would land, and what's wrong with the sort plan.
data Options {
  plan: cli.File,           // lines such as "chute B capacity 400 overflow A" and "rule SW1 -> B"
  codes: cli.FileOrDash,    // one postcode on each line, or - for standard input
  full: List<Text>,         // treat these chutes as full, as in --full A,B
  parcels: cli.File?,       // show which chutes will fill, from lines such as "N1 9GU,120"
  only: List<cli.AnyText>,  // give a row just to the codes that begin with this prefix
}

Options is cli.Cli {
  plan as "PLAN",
  codes as "CODES",
  full as "-f --full CHUTES",
  parcels as "--parcels FILE",
  only as "--only PREFIX"
}

// Input that can't be checked, with a message for each thing that's wrong.
data BadInput { messages: List<Text> }

// Reads and parses a file, or standard input if there's no path.
fn load<T: Owned>(name: Str, path: Path?, parse: fn(Str) -> T fails source.Mistakes) -> T {
  bytes = io.reader_or_stdin(path).read_all() catch e { fail BadInput { messages: [e.unquoted()] } }

  text = bytes.utf8() else fail BadInput { messages: ["{name}: the text isn't UTF-8"] }
  parse(text) catch e {
    fail BadInput { messages: e.all.map(mistake => "{name}:{mistake.line}: {mistake.message}") }
  }
}

// An empty list is refused, since it means that an export failed, and any verdict would mislead.
fn load_list<T: Owned>(
  name: Str,
  path: Path?,
  parse: fn(Str) -> List<T> fails source.Mistakes,
) -> List<T> {
  entries = load(name, path, parse)
  if entries.is_empty() {
    fail BadInput { messages: ["{name}: the list has no postcodes"] }
  }

  entries
}

// Whether --full gives this name, between commas and with or without spaces around it.
spec fn is_named(arguments: [Text], name: Text) -> Bool {
  any argument in arguments {
    any piece in argument.parts(',') { unicode.trim(piece) == name }
  }
}

// A mistyped name is refused, since ignoring it would show parcels landing in a full chute.
fn full_chutes(plan: Plan, arguments: [Text]) -> Set<Text> {
  claim fails == any name: Text { is_named(arguments, name) and not plan.chutes.has(name) }
  claim if succeeds {
    every name: Text { result.has(name) == is_named(arguments, name) }
  }

  names = arguments.flat_map(argument => argument.split(',').map(name => "{unicode.trim(name)}"))
  messages = names
    .filter(name => not plan.chutes.has(name))
    .map(name => "--full: the plan has no chute named \"{name}\"")
  if not messages.is_empty() { fail BadInput { messages } }
  Set.of(names)
}

// Returns none if there's no --only.
fn chosen_area(arguments: [cli.AnyText], codes: [Code]) -> Area? {
  if arguments.is_empty() { return none }
  area.select(arguments.map(argument => argument.text()), codes) catch e {
    fail BadInput { messages: e.messages.map(message => "--only: {message}") }
  }
}

fn check_files(options: Options) -> (checker.Findings, Area?) {
  claim before checker.check(checked_plan, checked_codes, checked_full, _) {
    (any plan.parse returned parsed { identical(parsed, checked_plan) })
      and (any served.parse returned parsed { parsed == checked_codes })
      and any full_chutes(_, arguments) returned named {
        arguments == options.full and named == checked_full
      }
  }

  claim before checker.check(_, _, _, checked) {
    if checked is some(all) {
      not all.is_empty() and any forecast.parse returned parsed { parsed == all }
    } else {
      options.parcels is none
    }
  }

  // The area is the one that --only gives, among the codes that are checked.
  claim if succeeds {
    if result.1 is some(only) {
      any area.select(typed, codes) returned selected {
        typed == options.only.map(argument => argument.text())
          and not typed.is_empty()
          and identical(selected, only)
          and checker.check(_, codes, _, _) called
      }
    } else {
      options.only.is_empty()
    }
  }

  claim if succeeds { result.0.can_be_shown() }

  sort_plan = load(options.plan.text(), options.plan.path(), plan.parse)
  full = full_chutes(sort_plan, options.full)
  codes = load_list(options.codes.text(), options.codes.path(), served.parse)
  batches = options.parcels.map(file => load_list(file.text(), file.path(), forecast.parse))
  only = chosen_area(options.only, codes)
  (checker.check(sort_plan, codes, full, batches), only)
}

fn main() -> u8 {
  // Once a plan has been checked, the exit code is the verdict, unless the report was lost.
  claim after checker.check(sort_plan, codes, full, batches) returned findings {
    is_fine = checker.has_no_problems(sort_plan, codes, full, batches, findings.tally)
    (io.with_stdout failed and result == 3)
      or (io.with_stdout never failed and result == if is_fine { 0 } else { 1 })
  }

  // The report on those findings is all that's printed.
  claim after checker.check returned findings { report.render(findings, _) called }
  claim every report.render(_, _) returned text { result == 3 or io.printed() == text.bytes }

  // It's narrowed to the area that was chosen, if any.
  claim before report.render(_, shown) {
    any check_files returned checked { identical(checked.1, shown) }
  }

  // There's never a verdict on a plan that no code was tried on.
  claim before report.render(findings, _) { not findings.routes.is_empty() }

  // Apart from --help and a wrong command line, a run that checks nothing exits with 2.
  claim cli.read failed or checker.check called or (result == 2 and io.with_stdout never called)

  // A second --parcels would otherwise replace the first. The other options are lists, and add up.
  options = cli.read<Options>("chutecheck", reject_repeats: true) catch e { return cli.report(e) }
  (findings, only) = check_files(options) catch e {
    for message in e.messages { io.print_error("chutecheck: {message}") }
    return 2
  }

  rendered = report.render(findings, only)
  io.with_stdout(add => add(rendered)) catch e {
    return io.report(3, "chutecheck: the report is incomplete: {e}")
  }

  if findings.is_fine() { 0 } else { 1 }
}
