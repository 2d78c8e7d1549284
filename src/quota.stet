// How many files a run may take out of the markets.

pub data Limit { max_removals: Size }

pub Limit is Shown {
  fn text(self) -> Text { "{@max_removals}" }
}

pub Limit is FromText {
  misfit = "must be a whole number, 0 or more"

  // No run could reach a limit that's too large to hold.
  fn read(text: Str) -> Limit? { Limit { max_removals: try text.parse_size_clamped() } }
}

pub data Held { removals: Int, limit: Int }

pub Held is Shown {
  fn text(self) -> LogLine {
    if @removals == 1 { return "held: 1 removal, and the limit is {@limit}" }
    "held: {@removals} removals, and the limit is {@limit}"
  }
}

pub type Quota {
  pub readonly limit: Size?,
  // What the run has set out to remove so far. Files go by their paths below the markets' folder.
  pub readonly spent: Set<Text> = Set(),
}
  claim if @limit is some(limit) { @spent.size <= limit }

pub fn Quota.new(limit: Limit?) -> Quota { Quota { limit: limit?.max_removals } }

// Fails unless there's room for these files too.
pub fn Quota.check(self, files: Set<Text>) {
  claim fails == (@limit is some(limit) and @spent.union(files).size > limit)

  limit = @limit else return
  removals = @spent.size + files.difference(@spent).size
  if removals > limit { fail Held { removals, limit } }
}

pub fn Quota.spend(edit self, files: Set<Text>) {
  claim @limit == old @limit and @spent.has_all(old @spent)
  claim if succeeds {
    every file in files { @spent.has(file) }
  }

  claim fails == (@limit is some(limit) and (old @spent).union(files).size > limit)

  @check(files)
  @spent.add_all(files)
}
