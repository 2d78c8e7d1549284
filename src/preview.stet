// Goes through a pass without changing anything, for a dry run or the limit's count.
import ./cache { Cache }
import ./decisions
import ./overdue
import ./pass { Pass }
import ./plan
import ./removals { Removal, is_staged }
import ./report { Report }
import ./restock

// Prints the changes that a pass would make, if none of them failed. It returns the files that
// would be taken out, by their paths below the markets' folder.
pub fn of_pass(pass: Pass, edit cache: Cache, edit report: Report) -> Set<Text> {
  claim never uses files except [files.read]

  var gone = Set<Text>()
  pass.each_market(edit report, (market, edit output) => {
    files = pass.files_in(market, edit cache, edit output)
    announce_removals(market, plan.hunt(pass, market, files), edit gone, edit output)
  })

  pass.each_product(edit report, (market, product, edit output) => {
    var showing = pass.showing(market, product, edit cache, edit output)
    showing.retain(file => not gone.has("{market}/{file.path}"))
    if not pass.has_mistake {
      at_hand = decisions.at_hand(product, pass.index, showing)
      restock.report_missing_masters(pass, market, product, at_hand, edit output)
    }

    turn = plan.turn(pass, market, product, showing)
    announce_removals(market, turn.removals, edit gone, edit output)
    for picture in turn.additions { restock.announce_addition(market, picture, edit output) }
  })

  gone
}

fn announce_removals(market: Str, planned: [Removal], edit gone: Set<Text>, edit report: Report) {
  for Removal { file, reason } in planned {
    if not is_staged(file) { removals.announce(market, file, reason, edit report) }
  }

  gone.add_all(removals.counted_paths(market, planned))
}

// Prints what a held run would take out.
pub fn of_held_pass(pass: Pass, last_good: Pass?, edit cache: Cache, edit report: Report) {
  pass.each_market(edit report, (market, edit output) => {
    files = pass.files_in(market, edit cache, edit output)
    for Removal { file, reason } in overdue.removals_from(pass, last_good, market, files) {
      removals.announce(market, file, reason, edit output)
    }
  })
}
