// A run carries on after a problem, so it tells the user about each one as it happens. It also
// carries on when the reader of its output has gone, or has stopped reading.
import io
import printf
import system
import tasks

type Line = change(Text) | warning(Text)

pub type Report {
  pub readonly has_problems: Bool = false,
  // What's waiting for a reader who has paused. Warnings wait too, since they may share the pipe.
  backlog: List<Line> = [],
  output_failure: io.Error? = none,
  is_silent: Bool = false,
}

const reader_patience = 2s

pub fn Report.new() -> Report { Report {} }
pub fn Report.silent() -> Report { Report { is_silent: true } }

pub fn warn(message: Str) { Log.line("seasons: {system.unquoted_line(message)}") }

fn print(line: Line) {
  match line {
    :change(change) => io.write_stdout("{printf.replace_control_chars(change)}\n")
    :warning(message) => warn(message)
  }
}

// Prints at once if it can, so that a run that's killed has still said what it did.
fn Report.add(edit self, take line: Line) {
  if @is_silent { return }
  if not @backlog.is_empty() { return @backlog.push(line) }
  tasks.limit_waits(reader_patience, () => print(line)) catch e {
    if e.reason is :canceled { @backlog.push(line) } else { @output_failure = e }
  }
}

pub fn Report.announce(edit self, change: Str) { @add(:change(change)) }
pub fn Report.warning(edit self, message: Str) { @add(:warning(message)) }

pub fn Report.problem(edit self, message: Str) {
  @has_problems = true
  @warning(message)
}

// A run goes on without what it couldn't save.
pub fn Report.try_to_save(edit self, save: fn() fails io.Error) {
  save() catch e { @problem("can't save {e.unquoted()}") }
}

// This waits for the reader, so call it when the work is done and the markets are unlocked.
pub fn Report.finish(edit self) {
  for line in replace(edit @backlog, []) {
    print(line) catch e { @output_failure = e }
  }

  if @output_failure.take() is some(e) { @problem("some changes weren't printed: {e.unquoted()}") }
}
