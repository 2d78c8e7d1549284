// The pictures that a table's row is about, such as coat/beach/front.jpg or */beach/*.jpg.
import ./pictures { Picture }

// A part that's none is `*`, and stands for any name.
pub data Pattern { product: Text?, shoot: Text?, view: Text?, extension: Text }

pub fn Pattern.exactly(picture: Picture) -> Pattern {
  Picture { product, shoot, view, extension } = picture
  Pattern { product, shoot, view, extension }
}

fn unless_star(name: Str) -> Text? {
  if name == "*" { none } else { name }
}

// Reads the stars in a path. Returns none if one stands for the extension, or for part of a name.
pub fn Pattern.of(written: Picture) -> Pattern? {
  Picture { product, shoot, view, extension } = written
  if extension.contains("*") { return none }
  if [product[..], shoot[..], view[..]].any(name => name != "*" and name.contains("*")) {
    return none
  }

  Pattern {
    product: unless_star(product),
    shoot: unless_star(shoot),
    view: unless_star(view),
    extension,
  }
}

pub fn Pattern.path(self) -> Text {
  "{@product else "*"}/{@shoot else "*"}/{@view else "*"}.{@extension}"
}

pub fn Pattern.has_star(self) -> Bool { @product is none or @shoot is none or @view is none }

// Returns the one picture that it names, if it has no `*`.
pub fn Pattern.picture(self) -> Picture? {
  Picture { product: try @product, shoot: try @shoot, view: try @view, extension: @extension }
}

fn fits(part: Text?, name: Str) -> Bool {
  if part is some(wanted) { wanted == name } else { true }
}

// Whether it has this view, in whatever extension.
pub fn Pattern.has_view(self, product: Str, shoot: Str, view: Str) -> Bool {
  fits(@product, product) and fits(@shoot, shoot) and fits(@view, view)
}

pub fn Pattern.has_view_of(self, picture: Picture) -> Bool {
  claim result
    == ((@product is none or @product == picture.product)
      and (@shoot is none or @shoot == picture.shoot)
      and (@view is none or @view == picture.view))

  @has_view(picture.product, picture.shoot, picture.view)
}

pub fn Pattern.matches(self, picture: Picture) -> Bool {
  @has_view_of(picture) and @extension == picture.extension
}

// Pictures, filed so that a pattern needn't be tried on the whole range.
pub type Gallery {
  pub readonly pictures: List<Picture>,
  by_product: Map<Text, List<Picture>>,
  by_shoot: Map<Text, List<Picture>>,
}
  claim every picture in @pictures {
    is_filed(@by_product, picture.product, picture) and is_filed(@by_shoot, picture.shoot, picture)
  }

  claim every _, group in @by_product {
    every picture in group { @pictures.has(picture) }
  }
  claim every _, group in @by_shoot {
    every picture in group { @pictures.has(picture) }
  }

spec fn is_filed(groups: Map<Text, List<Picture>>, name: Str, picture: Picture) -> Bool {
  groups.get(name) is some(group) and group.has(picture)
}

pub fn Gallery.new(unsorted: Set<Picture>) -> Gallery {
  claim every picture: Picture { result.pictures.has(picture) == unsorted.has(picture) }

  var pictures = unsorted.keys()
  pictures.sort_by(picture => (picture.product[..], picture.view[..]))
  var by_product = Map<Text, List<Picture>>(), by_shoot = Map<Text, List<Picture>>()
  for at, picture in pictures {
    invariant every done in pictures[..at] {
      is_filed(by_product, done.product, done) and is_filed(by_shoot, done.shoot, done)
    }

    invariant every _, group in by_product {
      every each in group { pictures.has(each) }
    }

    invariant every _, group in by_shoot {
      every each in group { pictures.has(each) }
    }

    by_product.get_or_insert(picture.product, []).push(picture)
    by_shoot.get_or_insert(picture.shoot, []).push(picture)
  }

  Gallery { pictures, by_product, by_shoot }
}

// Returns pictures that include all of the pattern's views, ordered by product and then view.
pub fn Gallery.candidates(self, pattern: Pattern) -> [Picture] {
  from self
  claim every picture in result { @pictures.has(picture) }
  claim every picture in @pictures { result.has(picture) or not pattern.has_view_of(picture) }

  if pattern.product is some(product) { return @by_product.get(product) else [] }
  if pattern.shoot is some(shoot) { return @by_shoot.get(shoot) else [] }
  @pictures
}

test "a pattern is quoted as it was written" {
  path = each("coat/beach/front.v2.jpg", "*/beach/*.jpg", "hat/*/*.jpg")
  expect Pattern.of(Picture.parse(path) else panic("that's a path"))?.path() == path
}

test "a star only stands for a whole name" {
  path = each("c*/b/v.jpg", "**/b/v.jpg", "c/b*/v.jpg", "c/b/*.v2.jpg", "c/b/v.*")
  expect Pattern.of(Picture.parse(path) else panic("that's a path")) is none
}
