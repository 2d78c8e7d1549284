// A picture is named by its place in the master folder: PRODUCT/SHOOT/VIEW.EXTENSION.

pub data Picture { product: Text, shoot: Text, view: Text, extension: Text }

// Whether this can name a market, a product, a shoot or a view. Each becomes one name in a path.
// Hidden names are left for the program's own files.
pub fn is_name(text: Str) -> Bool {
  not text.is_empty()
    and not text.starts_with(".")
    and not text.contains("/")
    and not text.char_list().any(char => char.is_unsafe_to_print())
}

pub fn Picture.parse(path: Str) -> Picture? {
  [product, shoot, file_name] = path.split('/').list() else return none
  (view, some(extension)) = file_name.cut_last('.') else return none
  if not [product, shoot, view, extension].all(is_name) { return none }
  Picture { product, shoot, view, extension }
}

// The name stays the same in a market, so a shop's links outlast a change of shoot.
pub fn Picture.file_name(self) -> Text { "{@view}.{@extension}" }

pub fn Picture.master_path(self) -> Text { "{@product}/{@shoot}/{@file_name()}" }
pub fn Picture.market_path(self) -> Text { "{@product}/{@file_name()}" }

pub fn without_extension(path: Str) -> Str { path.cut_last('.').0 }

test "a path gives the product, the shoot and the view" {
  picture = Picture.parse("coat/summer 27/front.v2.jpg") else panic("that's a picture")
  expect picture
    == Picture { product: "coat", shoot: "summer 27", view: "front.v2", extension: "jpg" }
  expect picture.master_path() == "coat/summer 27/front.v2.jpg"
  expect picture.market_path() == "coat/front.v2.jpg"
}

test "other paths aren't pictures" {
  path = each(
    "",
    "a/b.jpg",
    "a/b/c/d.jpg",
    "a/b/c",
    "../b/c.jpg",
    "/b/c.jpg",
    "a/b/.c.jpg",
    "a/b\n/c.jpg",
  )
  expect Picture.parse(path) is none
}
