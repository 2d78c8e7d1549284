import ./samples { coat, grant, march, open_term, picture }

fn refusal_of_front(product: Product, market: Str, day: Int) -> Refusal? {
  product.refusal(picture("coat/beach/front.jpg"), market, march(day))
}

test "rights include their first and last days, and can be renewed after a gap" {
  product = coat(1, [grant("beach/front", 20, 20), grant("beach/front", 5, 10)])
  expect refusal_of_front(product, "uk", 4) == :unlicensed
  expect refusal_of_front(product, "uk", each(5, 10, 20)) is none
  expect refusal_of_front(product, "uk", each(11, 19, 21)) == :expired
}

test "rights don't bring a launch forward" {
  product = coat(7, [grant("beach/front", 5, 10)])
  expect refusal_of_front(product, "uk", 6) == :not_launched
  expect refusal_of_front(product, "uk", 7) is none
}

test "rights and launches are for their own markets" {
  in_uk = grant("beach/front", 1, 31)
  expect refusal_of_front(coat(1, [in_uk]), "jp", 5) == :unlicensed

  worldwide = coat(1, [Grant { ..in_uk, term: open_term() }])
  expect refusal_of_front(worldwide, "uk", 5) is none
  expect refusal_of_front(worldwide, "jp", 5) == :not_launched
}

test "a picture that the tables don't name has no rights" {
  expect Catalog {}.refusal(picture("hat/beach/front.jpg"), "uk", march(1)) == :unlicensed
}
