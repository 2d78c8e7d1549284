import ./samples { all_pictures, coat, grant, march }

// Returns the shoot that's chosen, and then each one that would stand in for the one before.
fn shoots_on(product: Product, day: Int) -> Text {
  var at_hand = all_pictures(product), chosen = List<Text>()
  while choose(product, at_hand, "uk", march(day)) is some(set) {
    chosen.push(set.shoot)
    at_hand.retain(picture => picture != set.pictures[0])
  }

  chosen.join(" ")
}

test "when one view expires, the whole set gives way to the next shoot" {
  product = coat(3, [
    grant("studio/front", 1, 10),
    grant("beach/front", 1, 20),
    grant("beach/back", 1, 20),
    grant("studio/back", 1, 31),
  ])
  expect shoots_on(product, 2) == ""
  expect shoots_on(product, each(3, 10)) == "studio beach"
  expect shoots_on(product, each(11, 20)) == "beach"
  expect shoots_on(product, 21) == ""
}

test "two half sets don't make a whole one" {
  product = coat(1, [grant("beach/front", 1, 31), grant("studio/back", 1, 31)])
  expect shoots_on(product, 5) == ""
}

test "a set leaves out views that weren't asked for, and has each of the others once" {
  product = coat(1, ["side", "back", "front", "back"].map(view => grant("beach/{view}", 1, 31)))
  set = choose(product, all_pictures(product), "uk", march(5)) else panic("beach is complete")
  expect set.pictures.map(picture => picture.view) == ["front", "back"]
}
