// Says what each of a product's shoots lacks, on a day when none is complete.
import time { Date }
import ./contracts { Contracts }
import ./rights { Bans, Launch, Product, Row }

pub type Causes {
  rights: [Row],
  positions: Map<Text?, List<Int>>,  // of the rows for each product, and for `*`
}

pub fn Causes.new(contracts: Contracts) -> Causes {
  var positions = Map<Text?, List<Int>>()
  for at, row in contracts.rights { positions.get_or_insert(row.pattern.product, []).push(at) }
  Causes { rights: contracts.rights, positions }
}

// Returns the positions of the rows that could be about the product, in order.
fn Causes.rows_for(self, product: Product) -> List<Int> {
  ((@positions.get(some(product.name)) else []) + (@positions.get(none) else [])).sorted()
}

// A row for every product doesn't make its shoot one of each product's.
fn is_about(row: Row, product: Product) -> Bool {
  row.pattern.product == product.name
    or product.grants.any(grant => grant.is_from_star and row.pattern.matches(grant.picture))
}

pub fn Causes.explain(
  self,
  product: Product,
  bans: Bans,
  market: Str,
  launch: Launch,
  day: Date,
) -> Text {
  var shoots = List<Text>()
  var covered = Set<(Text, Text)>()  // Each shoot and view that has rights, even without a file.
  for at in @rows_for(product) {
    row = @rights[at]
    shoot = row.pattern.shoot else panic("a right names its shoot")
    if is_about(row, product) { shoots.push_unique(shoot) }
    if not row.term.covers(market, day) { continue }
    for view in launch.views {
      if row.pattern.has_view(product.name, shoot, view) { covered.add((shoot, view)) }
    }
  }

  // It has no pictures yet, so it could be in any shoot that would cover them.
  if shoots.is_empty() {
    shoots = Set.of(covered.map(((shoot, _)) => copy shoot)).keys()
  }

  if shoots.is_empty() { return "it isn't in the rights table" }

  reasons = shoots.map(shoot => {
    var views = List<Text>()
    for view in launch.views {
      if bans.cover(product.name, shoot, view, market, day) {
        views.push("{view} (banned)")
      } else if not covered.has((shoot, view)) {
        views.push(view)
      }
    }

    if views.is_empty() {
      "{shoot} lacks master files"
    } else {
      "{shoot} lacks rights to {views.join(", ")}"
    }
  })

  reasons.join("; ")
}
