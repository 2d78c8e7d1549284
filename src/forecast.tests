import ./samples { coat, grant, march }

test "another market's rights add no days to look at" {
  var in_japan = grant("beach/front", 5, 6)
  in_japan.term.territory = :only(["jp"])
  product = coat(1, [grant("beach/front", 2, 9), in_japan])
  expect turning_days(product, "uk", product.launches["uk"]) == [march(1), march(2), march(10)]
}
