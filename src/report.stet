// A run carries on after a problem, so it tells the user about each one as it happens.
import system

pub type Report { pub readonly has_problems: Bool }

pub fn Report.new() -> Report { Report { has_problems: false } }

pub fn warn(message: Str) { Log.line("seasons: {system.unquoted_line(message)}") }

pub fn Report.problem(edit self, message: Str) {
  @has_problems = true
  warn(message)
}
