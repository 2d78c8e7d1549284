// A run carries on after a problem, so it tells the user about each one as it happens.
import printf
import system

pub type Report { pub readonly has_problems: Bool }

pub fn Report.new() -> Report { Report { has_problems: false } }

pub fn warn(message: Str) { Log.line("seasons: {system.unquoted_line(message)}") }

pub fn Report.problem(edit self, message: Str) {
  @has_problems = true
  warn(message)
}

// Prints a change at once, so that a run that's killed has still said what it did.
pub fn announce(change: Str) {
  Console.print(printf.replace_control_chars(change))
  _ = Stdout.flush()  // A full log mustn't stop a removal. The exit code will report it.
}
