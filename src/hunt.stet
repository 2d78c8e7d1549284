// A pass's first round, which takes out what may not be shown, wherever it is in a market.
import ./cache { Cache }
import ./changes
import ./overdue
import ./pass { Pass }
import ./plan
import ./quota { Quota }
import ./removals { Removal }
import ./report { Report }
import ./survey

// Takes out every file that the market may not show.
fn withdraw(pass: Pass, market: Str, edit quota: Quota, edit cache: Cache, edit report: Report) {
  // Every copy that the hunt finds gets its own removal, whichever others fail.
  claim if succeeds {
    last survey.of_market(market: market) returned found and every file in found {
      not pass.is_forbidden(market, file) or changes.remove(_, market, file) called
    }
  }

  claim if fails { survey.of_market failed _ or Quota.spend failed _ }

  // It never deletes a picture that may be shown.
  claim before changes.remove(_, target, file) { pass.is_forbidden(target, file) }

  removals.clear_staging(pass.root, market, edit report)
  files = pass.files_in(market, edit cache, edit report)
  removals.carry_out(pass.root, market, plan.hunt(pass, market, files), edit quota, edit report)
}

pub fn withdraw_all(pass: Pass, edit quota: Quota, edit cache: Cache, edit report: Report) {
  // A market that can't be searched doesn't stop the others.
  claim if succeeds {
    every market in pass.markets { withdraw(market: market) called }
  }

  claim if fails { Quota.spend failed _ }

  pass.each_market(edit report, (market, edit output) => {
    withdraw(pass, market, edit quota, edit cache, edit output)
  })
}

// This takes the place of both rounds when a run is held.
pub fn withdraw_overdue(pass: Pass, last_good: Pass?, edit cache: Cache, edit report: Report) {
  claim never uses files except [
    files.read,
    changes.remove,
    changes.set_aside,
    changes.clear_staging,
  ]

  // It never deletes a picture that may be shown.
  claim before changes.remove(_, target, file) { pass.is_forbidden(target, file) }

  for market in pass.markets { removals.clear_staging(pass.root, market, edit report) }
  pass.each_market(edit report, (market, edit output) => {
    files = pass.files_in(market, edit cache, edit output)
    for Removal { file, reason } in overdue.removals_from(pass, last_good, market, files) {
      removals.try_to_take_out(pass.root, market, file, reason, edit output)
    }
  })
}
