// The few days, markets and pictures that the models draw from, so that they often overlap.

pub type Day = Int where 1 <= it <= 6
pub type Item = coat | hat
pub type Shoot = beach | studio
pub type View = front | back
pub type Market = uk | jp

pub data Photo { shoot: Shoot, view: View }

pub fn Photo.path(self) -> Text { "coat/{@shoot.name}/{@view.name}.jpg" }
pub fn Photo.contents(self) -> Text { "{@shoot.name} {@view.name}" }

pub data Shot { item: Item, photo: Photo }

pub fn Shot.path(self) -> Text { "{@item.name}/{@photo.shoot.name}/{@photo.view.name}.jpg" }

pub fn all_shots() -> List<Shot> {
  Item.all.flat_map(item => Shoot.all.flat_map(shoot => View.all.map(view => Shot {
    item,
    photo: Photo { shoot, view },
  })))
}

// Each version of a picture begins with its path.
pub fn shot_in(text: Str) -> Shot? {
  all_shots().first_where(shot => text.starts_with(shot.path()))
}

// There are fewer photographs than shots, so some are filed under several names.
pub const photograph_count = 6

pub type PhotographNumber = Int where 1 <= it <= photograph_count
