// Runs the real main on a simulated machine. The tests that do so are in scenes/, with a file for
// each subject, and those that compare it with a model are in scenes/models/.
import server/scenarios { CommandResult, move_clock, run_command }

// Plays a scene on a machine that has just these files, where it's 09:00 UTC on 1 March 2027.
pub fn with_files(files: [(Str, [u8])], scene: fn()) {
  scenarios.run(main, autostart: false, files: files, scene)
}

pub const folders = "--tables tables --master master --markets markets"

pub fn run_sync() -> CommandResult { run_command("sync {folders}") }

pub fn run_limited(limit: Int, options: Str = "") -> CommandResult {
  run_command("sync {folders} --max-removals {limit} {options}")
}

pub fn run_calendar(options: Str) -> CommandResult {
  run_command("calendar --tables tables --master master {options}")
}

pub fn skip_days(days: Int) { move_clock(24h * days) }
