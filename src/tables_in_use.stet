// The tables that runs go by. A mistake in a table mustn't stop pictures from expiring, so the last
// good ones that a real run used are kept with the markets.
import bytes
import io
import ./checksum
import ./history
import ./report { Report }
import ./tables { Source, Tables }

// These outlast a run, in `watch` and when a run starts again at midnight.
pub type TablesInUse {
  pub readonly tables: Tables,     // those just read, or if they had a mistake, the last good ones
  pub readonly has_mistake: Bool,  // If so, `tables` are only good for removals.
  were_held: Bool = false,         // If so, a later mistake mustn't fall back on `tables`.
  // The latest that a real run went ahead with, saved or not.
  pub readonly last_good: Source?,
  // What the markets' copy was at the latest look. It may be older than `last_good`, since a save
  // can fail. But if it changes, another run has used later ones.
  saved: Source?,
}

const path = ".seasons/last-good-tables"

// Returns none if there's no copy that can be trusted.
fn read_saved(root: io.Folder, edit report: Report) -> Source? {
  saved = root.read(path) catch e {
    if e.reason is not :missing { report.warning("can't read {e.unquoted()}") }
    return none
  }

  if checksum.verify(saved) is some(body) and bytes.try_decode<Source>(body) is some(source) {
    return source
  }

  report.warning("{root.name_of(path)} is damaged")
  none
}

fn write(root: io.Folder, source: Source) {
  root.make_folders(history.state_folder)
  root.save(path, checksum.add(bytes.encode(source)))
}

pub fn parse_saved(saved: Source?) -> Tables? {
  some(tables.of_source(try saved)) catch _ { none }  // Another release may have been less strict.
}

fn report_mistake(mistake: Str, edit report: Report) {
  report.problem("{mistake}, so nothing is being copied, and removals go by the last good tables")
}

// Fails if a table has a mistake or can't be read, and no real run has had good ones.
pub fn TablesInUse.load(folder: Path, root: io.Folder, edit report: Report) -> TablesInUse {
  claim if succeeds {
    if result.has_mistake { tables.load failed _ } else { last tables.load returned _ }
  }

  saved = read_saved(root, edit report)
  current = tables.load(folder) catch e {
    earlier = parse_saved(saved) else fail e
    report_mistake("{e}", edit report)
    return TablesInUse { tables: earlier, has_mistake: true, last_good: saved, saved }
  }

  TablesInUse { tables: current, has_mistake: false, last_good: saved, saved }
}

pub fn TablesInUse.reload(edit self, folder: Path, root: io.Folder, edit report: Report) {
  claim if @has_mistake { tables.load failed _ } else { last tables.load returned _ }

  seen_before = replace(edit @saved, read_saved(root, edit report))
  has_changed = @saved is not none and @saved != seen_before
  if has_changed { @last_good = @saved }
  @tables = tables.load(folder) catch e {
    if (has_changed or @were_held) and parse_saved(@last_good) is some(earlier) {
      @tables = earlier
    }

    @has_mistake = true
    return report_mistake("{e}", edit report)
  }

  @has_mistake = false
  @were_held = false
}

// Whether a reload that finds a mistake has tables to fall back on.
pub fn TablesInUse.has_fallback(self) -> Bool {
  not @were_held or parse_saved(@last_good) is not none
}

pub fn TablesInUse.save(edit self, root: io.Folder) {
  claim identical(@tables, old @tables) and @has_mistake == old @has_mistake
  claim before io.Folder.save(_, file, _, _, _) { file == path }
  claim never uses files except [io.Folder.make_folders, io.Folder.save]

  @last_good = @tables.source
  if @saved == @tables.source { return }
  write(root, @tables.source)
  @saved = @tables.source
}

// A run may be held after it has saved its tables. This puts back the ones that it began with.
pub fn TablesInUse.put_back(edit self, root: io.Folder, earlier: Source?) {
  claim identical(@tables, old @tables) and @has_mistake == old @has_mistake
  claim @last_good == earlier
  claim before io.Folder.save(_, file, _, _, _) { file == path }
  claim before io.Folder.remove(_, file, _) { file == path }
  claim never uses files except [io.Folder.make_folders, io.Folder.save, io.Folder.remove]

  @were_held = true
  if replace(edit @last_good, earlier) == earlier { return }
  if earlier is some(source) { write(root, source) } else { root.remove(path) }
  @saved = earlier
}
