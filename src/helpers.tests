// Helpers for the tests that run the real main on a simulated machine.
import server/scenarios { CommandResult, run_command, write_file }
import ./main

pub const plan_file = "chute A overflow B\nchute B overflow C\nchute C\nrule N -> A\n"
pub const north = "chute North\nrule N -> North\n"

// Runs a scene on a machine that has `plan_file` as "plan", and one code as "codes".
pub fn with_tool(scene: fn()) {
  files: [(Str, [u8]); 2] = [("plan", plan_file), ("codes", "n1 9gu\n")]
  scenarios.run(main.main, autostart: false, files: files, scene)
}

// Runs the command once on this plan and these codes. The flags can name the file "forecast".
pub fn expect_run(plan: Str, codes: Str, flags: Str, expected: CommandResult, forecast: Str = "") {
  with_tool(() => {
    write_file("plan", plan)
    write_file("codes", codes)
    write_file("forecast", forecast)
    expect run_command("plan codes {flags}") == expected
  })
}

// A report that has just these tables, and no problems.
pub fn fine(tables: Str) -> CommandResult {
  CommandResult { stdout: "{tables}\n\nNo problems found.\n" }
}

// The report on the one code of `with_tool`, if it lands like this.
pub fn lands(chute: Str) -> CommandResult {
  fine("Postcode  Prefix  Chute\nN1 9GU    N       {chute}")
}

pub fn refused(messages: [Str]) -> CommandResult {
  CommandResult {
    exit_code: 2,
    stderr: messages.map(message => "chutecheck: {message}\n").join(""),
  }
}
