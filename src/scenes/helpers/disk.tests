// Looks at the simulated disk, and changes it behind the program's back.
import file_details
import server/scenarios { main_host, remove_file, write_file }

// Returns the contents of every file below a folder.
pub fn contents(folder: Str) -> List<Text> {
  main_host().edit_disk(disk => {
    disk.files
      .filter_map((path, bytes) => if path.starts_with("{folder}/") {
        some(bytes.utf8_lossy())
      } else {
        none
      })
      .sorted()
  })
}

pub fn shown(market: Str) -> Text { contents("markets/{market}").join(", ") }

// Returns the files in a folder, by their paths below it.
pub fn files_below(folder: Str) -> Map<Text, List<u8>> {
  main_host().edit_disk(
    disk => Map.of_pairs(
      disk.files.filter_map(
        (path, bytes) => (copy (try path.strip_prefix("{folder}/")), copy bytes)
      )
    )
  )
}

// Each master holds its own path.
pub fn write_masters(paths: Str) {
  for path in paths.words() { write_file("master/{path}", path) }
}

// Replaces this text in the paths of the masters that have it.
pub fn rename_masters(from: Str, to: Str) {
  for path, bytes in files_below("master") {
    if not path.contains(from) { continue }
    remove_file("master/{path}")
    write_file("master/{path.replace(from, to)}", bytes)
  }
}

pub fn make_too_large_to_copy(path: Str, text: Str) {
  main_host().edit_disk(disk => {
    disk.max_file_size = 5000
    disk.files["master/{path}"] = text.pad_end(6000).into_bytes()
  })
}

pub fn set_mode(path: Path, mode: Int) {
  main_host().run_function(() => file_details.chmod(path, mode) catch e { panic("{e}") })
}

pub fn make_link(path: Path, target: Path) {
  main_host().run_function(() => file_details.make_symlink(target, path) catch e { panic("{e}") })
}
