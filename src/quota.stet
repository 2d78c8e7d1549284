// How many files a run may take out of the markets.

pub data Limit { max_removals: Size }

pub Limit is Shown {
  fn text(self) -> Text { "{@max_removals}" }
}

pub Limit is FromText {
  misfit = "must be a whole number, 0 or more"

  // No run could reach a limit that's too large to hold.
  fn read(text: Str) -> Limit? { Limit { max_removals: try text.parse_size_clamped() } }
}

pub data Held { removals: Int, limit: Int }

pub Held is Shown {
  fn text(self) -> LogLine {
    if @removals == 1 { return "held: 1 removal, and the limit is {@limit}" }
    "held: {@removals} removals, and the limit is {@limit}"
  }
}

pub type Quota { pub readonly limit: Int? }

pub fn Quota.new(limit: Limit?) -> Quota { Quota { limit: limit?.max_removals } }

// Fails unless there's room for these files, which are given by their paths below the markets.
pub fn Quota.check(self, files: Set<Text>) {
  claim fails == (@limit is some(limit) and files.size > limit)

  if @limit is some(limit) and files.size > limit { fail Held { removals: files.size, limit } }
}
