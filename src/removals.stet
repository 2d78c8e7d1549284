// Takes files out of a market, and says why. A picture is deleted, and anything else is set aside.
import io
import ./changes
import ./decisions
import ./quota { Quota }
import ./report { Report }
import ./sets { PictureSet }
import ./survey { Found }

pub data Removal { file: Found, reason: Text }

pub const unrecognized = decisions.Objection.unknown_view.wording()
pub const no_complete_set = "there's no complete set"

pub fn making_way_for(set: PictureSet) -> Text { "making way for the {set.shoot} set" }

// A converted view is explained in the same way, whatever took its picture out.
fn explain(file: Found, reason: Str) -> Text {
  if file.is_converted { unrecognized } else { reason }
}

pub fn announce(market: Str, file: Found, reason: Str, edit report: Report) {
  verb = if file.pictures.is_empty() { "set aside" } else { "remove" }
  report.announce("{verb} {market}/{file.path}: {explain(file, reason)}")
}

pub spec fn was_taken_out(market: Str, file: Found) -> Bool {
  changes.remove(_, market, file) returned _ or changes.set_aside(_, market, file) returned _
}

pub fn take_out(root: io.Folder, market: Str, file: Found, reason: Str, edit report: Report) {
  claim if succeeds { was_taken_out(market, file) }

  if file.pictures.is_empty() {
    destination = changes.set_aside(root, market, file)
    report.announce("set aside {market}/{file.path} as {destination}: {explain(file, reason)}")
  } else {
    changes.remove(root, market, file)
    announce(market, file, reason, edit report)
  }
}

pub fn try_to_take_out(
  root: io.Folder,
  market: Str,
  file: Found,
  reason: Str,
  edit report: Report,
) {
  take_out(root, market, file, reason, edit report) catch e {
    report.problem("can't remove {e.unquoted()}")
  }
}

pub fn clear_staging(root: io.Folder, market: Str, edit report: Report) {
  changes.clear_staging(root, market) catch e { report.problem("can't remove {e.unquoted()}") }
}

// A run empties that folder without a word, so its files are left out of counts and dry runs.
pub fn is_staged(file: Found) -> Bool { file.path.cut('/').0 == changes.staging }

// Returns those that count toward the limit, by their paths below the markets' folder.
pub fn counted_paths(market: Str, planned: [Removal]) -> Set<Text> {
  var paths = Set<Text>()
  for removal in planned {
    if not is_staged(removal.file) { paths.add("{market}/{removal.file.path}") }
  }

  paths
}

// The count may have missed files, as when a folder couldn't be listed for a moment. So each
// folder's removals are charged to the limit first, and if there's no room, none are made.
pub fn carry_out(
  root: io.Folder,
  market: Str,
  planned: [Removal],
  edit quota: Quota,
  edit report: Report,
) {
  // Each picture gets its own removal, whichever others fail.
  claim if succeeds {
    every removal in planned {
      removal.file.pictures.is_empty() or changes.remove(_, market, removal.file) called
    }
  }

  claim if fails { Quota.spend failed _ }

  if quota.limit is not none { quota.spend(counted_paths(market, planned)) }
  for Removal { file, reason } in planned {
    try_to_take_out(root, market, file, reason, edit report)
  }
}
