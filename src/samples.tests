// Short ways to write the values that tests need.
import time { Date }
import ./patterns { Pattern }
import ./pictures { Picture }
import ./rights { Grant, Launch, Product, Row, Term }

pub fn march(day: Int) -> Date { Date.of(2027, 3, day) else panic("March has that day") }

pub fn picture(path: Str) -> Picture { Picture.parse(path) else panic("that's a picture") }

// In the UK, between two days of March.
pub fn term(first: Int, last: Int) -> Term {
  Term { territory: :only(["uk"]), first_day: march(first), last_day: march(last) }
}

// Everywhere, from 1 March on.
pub fn open_term() -> Term {
  Term { territory: :all_but([]), first_day: march(1), last_day: none }
}

// Rights in the UK to a picture of the coat, such as "beach/front", between two days of March.
pub fn grant(name: Str, first: Int, last: Int) -> Grant {
  Grant { picture: picture("coat/{name}.jpg"), term: term(first, last) }
}

pub fn row(path: Str, first: Int, last: Int) -> Row {
  Row { pattern: Pattern.of(picture(path)) else panic("that's a pattern"), term: term(first, last) }
}

// A product that launches in the UK in March, and needs a front and a back.
pub fn coat(launch_day: Int, take grants: List<Grant>) -> Product {
  launch = Launch { day: march(launch_day), views: ["front", "back"] }
  Product { name: "coat", grants, launches: Map.of_pairs([("uk", launch)]) }
}

pub fn all_pictures(product: Product) -> Set<Picture> {
  Set.of(product.grants.map(each => each.picture))
}
