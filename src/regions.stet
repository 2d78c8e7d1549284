// Turns the regions and exceptions in a cell into markets. Nothing after that knows of regions.
import ./rights { Territory }

pub data Regions { members: Map<Text, List<Text>> = Map() }

// One of the names is this market, or a region that holds it.
spec fn Regions.is_among(self, market: Str, names: [Text]) -> Bool {
  any name in names {
    if @members.get(name) is some(markets) { markets.has(market) } else { name == market }
  }
}

fn Regions.markets_in(self, names: [Text]) -> List<Text> {
  claim every market: Text { result.has(market) == @is_among(market, names) }

  var found = List<Text>()
  for name in names {
    if @members.get(name) is some(markets) { found.extend(markets) } else { found.push(name) }
  }

  found
}

// `named` is none for `*`.
pub fn Regions.territory(self, named: List<Text>?, excepted: [Text]) -> Territory {
  // An exception wins, however many of the other names hold that market.
  claim every market: Text {
    result.includes(market)
      == (not @is_among(market, excepted) and if named is some(names) { @is_among(market, names) })
  }

  left_out = @markets_in(excepted)
  names = named else return :all_but(left_out)
  :only(@markets_in(names).filter(market => not left_out.has(market)))
}
