// The tables that runs go by. A mistake in a table mustn't stop pictures from expiring, so the last
// good ones that a real run used are kept with the markets.
import bytes
import io
import ./checksum
import ./history
import ./report { Report }
import ./tables { Source, Tables }

pub type LastGood {
  pub readonly tables: Tables,
  pub readonly is_current: Bool,  // If they aren't, they're only good for removals.
  // What the markets' copy was at the latest look. It may be older than `tables`, since a save can
  // fail. But if it changes, another run has used later ones.
  saved: Source?,
  pub readonly used: Source?,  // The latest that a real run went ahead with, saved or not.
  is_held: Bool = false,       // If so, a mistake mustn't fall back on `tables`.
}

const path = ".seasons/last-good-tables"

// Returns none if there's no copy that can be trusted.
fn read_saved(root: io.Folder, edit report: Report) -> Source? {
  saved = root.read(path) catch e {
    if e.reason is not :missing { report.warning("can't read {e.unquoted()}") }
    return none
  }

  if checksum.verify(saved) is some(body) and bytes.try_decode<Source>(body) is some(source) {
    return source
  }

  report.warning("{root.name_of(path)} is damaged")
  none
}

fn write(root: io.Folder, source: Source) {
  root.make_folders(history.state_folder)
  root.save(path, checksum.add(bytes.encode(source)))
}

pub fn parse_saved(saved: Source?) -> Tables? {
  some(tables.of_source(try saved)) catch _ { none }  // Another release may have been less strict.
}

fn report_mistake(mistake: Str, edit report: Report) {
  report.problem("{mistake}, so nothing is being copied, and removals go by the last good tables")
}

// Fails if a table has a mistake or can't be read, and no real run has had good ones.
pub fn LastGood.load(folder: Path, root: io.Folder, edit report: Report) -> LastGood {
  claim if succeeds {
    if result.is_current { last tables.load returned _ } else { tables.load failed _ }
  }

  saved = read_saved(root, edit report)
  current = tables.load(folder) catch e {
    earlier = parse_saved(saved) else fail e
    report_mistake("{e}", edit report)
    return LastGood { tables: earlier, is_current: false, saved, used: saved }
  }

  LastGood { tables: current, is_current: true, saved, used: saved }
}

pub fn LastGood.reload(edit self, folder: Path, root: io.Folder, edit report: Report) {
  claim if @is_current { last tables.load returned _ } else { tables.load failed _ }

  seen_before = replace(edit @saved, read_saved(root, edit report))
  has_changed = @saved is not none and @saved != seen_before
  if has_changed { @used = @saved }
  @tables = tables.load(folder) catch e {
    if (has_changed or @is_held) and parse_saved(@used) is some(used) { @tables = used }
    @is_current = false
    return report_mistake("{e}", edit report)
  }

  @is_current = true
  @is_held = false
}

// Whether a reload that finds a mistake has tables to fall back on.
pub fn LastGood.has_fallback(self) -> Bool { not @is_held or parse_saved(@used) is not none }

pub fn LastGood.save(edit self, root: io.Folder) {
  claim identical(@tables, old @tables) and @is_current == old @is_current
  claim before io.Folder.save(_, file, _, _, _) { file == path }
  claim never uses files except [io.Folder.make_folders, io.Folder.save]

  @used = @tables.source
  if @saved == @tables.source { return }
  write(root, @tables.source)
  @saved = @tables.source
}

// A run may be held after it has saved its tables. This puts back the ones that it began with.
pub fn LastGood.put_back(edit self, root: io.Folder, earlier: Source?) {
  claim identical(@tables, old @tables) and @is_current == old @is_current
  claim @used == earlier
  claim before io.Folder.save(_, file, _, _, _) { file == path }
  claim before io.Folder.remove(_, file, _) { file == path }
  claim never uses files except [io.Folder.make_folders, io.Folder.save, io.Folder.remove]

  @is_held = true
  if replace(edit @used, earlier) == earlier { return }
  if earlier is some(source) { write(root, source) } else { root.remove(path) }
  @saved = earlier
}
