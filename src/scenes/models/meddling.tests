// Compares runs with a model of a market's folder, while people change its files and break tables.
import server/scenarios { read_file, remove_file, run_command, write_file }
import /src/main { folders, run_sync, skip_days }
import /src/scenes/helpers/disk { contents }
import /src/scenes/helpers/messages { without_destinations }
import /src/scenes/helpers/sheets { Mistake, write_launches, write_rights, write_zones }
import /src/scenes/helpers/shops { with_shop }
import ./photos { Day, Item, Photo, Shoot, Shot, all_shots, shot_in }

pub table Place   | file: Str {
  front           | "front.jpg"
  back            | "back.jpg"
  side            | "side.jpg"
  extra           | "extra.jpg"
  banner          | "ads/front.jpg"
  converted_front | "front.webp"
  converted_back  | "back.JPG"
  converted_side  | "side.png"
  caption         | "front.txt"
}

pub fn Place.path(self, folder: Item) -> Text { "markets/uk/{folder.name}/{@file}" }

pub table original_of(place: Place) -> Place? {
  :converted_front => :front
  :converted_back  => :back
  :converted_side  => :side
  else             => none
}

// What people do between runs.
pub type Meddling =
  | copy_in(Shot, folder: Item, Place)
  | save_own_file(folder: Item, Place)
  | convert_views(folder: Item)
  | delete(folder: Item, Place)
  | lose_master(Shot)
  | retouch(Shot)

pub type Round = List<Meddling> where it.size <= 6

// A model of a market's folder, which shares nothing with the program.
pub data Shop {
  last_days: Map<Shot, Int> = Map(),
  masters: Map<Shot, Text> = Map(),
  files: Map<(Item, Place), Text> = Map(),
  set_aside: List<Text> = [],
  has_good_tables: Bool = true,
}

pub fn Shop.save_master(edit self, shot: Shot, version: Int) {
  @masters[shot] = "{shot.path()} version {version}"
  write_file("master/{shot.path()}", @masters[shot])
}

fn Shop.save(edit self, folder: Item, place: Place, text: Str) {
  @files[(folder, place)] = text
  write_file(place.path(folder), text)
}

// Changes both the model and the disk.
pub fn Shop.meddle(edit self, meddling: Meddling, day: Int) {
  match meddling {
    :copy_in(shot, folder, place) => @save(folder, place, "{shot.path()} version 0")
    :save_own_file(folder, place) => @save(folder, place, "own work of day {day}")
    :convert_views(folder) => for place in Place.all {
      if original_of(place) is not none { @save(folder, place, "converted on day {day}") }
    }
    :retouch(shot) => @save_master(shot, day)
    :delete(folder, place) => {
      _ = @files.swap_remove((folder, place))
      remove_file(place.path(folder))
    }
    :lose_master(shot) => {
      _ = @masters.swap_remove(shot)
      remove_file("master/{shot.path()}")
    }
  }
}

// Returns a view's latest version, if it has rights and can be had.
fn Shop.view(self, shot: Shot, place: Place, day: Int) -> Text? {
  if @last_days[shot] < day { return none }
  if @has_good_tables and @masters.get(shot) is some(latest) { return latest }
  showing = try @files.get((shot.item, place))
  if shot_in(showing) == shot { showing } else { none }
}

fn Shop.sync(edit self, item: Item, day: Int) {
  before = copy @files
  var chosen: Shoot? = none, views = Map<Place, Text>()
  for shoot in Shoot.all {
    front = @view(Shot { item, photo: Photo { shoot, view: :front } }, :front, day) else continue
    back = @view(Shot { item, photo: Photo { shoot, view: :back } }, :back, day) else continue
    chosen = shoot
    views = Map.of_pairs([(Place.front, front), (Place.back, back)])
    break
  }

  for place in Place.all {
    text = @files.swap_remove((item, place)) else continue
    is_view = place is :front | :back | :side
    if shot_in(text) is some(shot) {
      has_view_name = is_view or original_of(place) is not none
      fits = if shot.item == item { shot.photo.shoot == chosen } else { not has_view_name }
      if day <= @last_days[shot] and (fits or place is :banner) { @files[(item, place)] = text }
    } else if is_view {
      @set_aside.push(text)
    } else {
      @files[(item, place)] = text
    }
  }

  for place, text in views { @files[(item, place)] = text }

  for place in Place.all {
    original = original_of(place) else continue
    text = @files.get((item, place)) else continue
    has_kept_original = before.get((item, original)) is some(picture)
      and picture.starts_with(item.name)
      and picture.contains(original.file)
      and @files.get((item, original)) == picture
    if shot_in(text) is none and not has_kept_original {
      @set_aside.push(text)
      _ = @files.swap_remove((item, place))
    }
  }
}

fn write_good_tables(rights: [Text], launches: [Text]) {
  write_rights(rights)
  write_launches(launches)
  write_zones([])
}

test "whatever people do between runs, each one matches the model and its dry run" (
  days_lost: [Day; 8],
  rounds: [Round; 4],
  mistakes: [Mistake?; 4],
) with scenarios {
  set_time_limit(120s)
  with_shop(() => {
    var shop = Shop {}
    var rights = List<Text>(), launches = List<Text>()
    for at, shot in all_shots() {
      shop.last_days[shot] = 7 - days_lost[at]
      shop.save_master(shot, 0)
      rights.push("{shot.path()},uk,2027-01-01,2027-03-0{shop.last_days[shot]}")
    }

    for item in Item.all {
      rights.push("{item.name}/beach/side.jpg,uk,2027-01-01,forever")
      launches.push("{item.name},uk,2027-03-01,front back")
      shop.sync(item, 1)
    }

    write_good_tables(rights, launches)
    expect run_sync().exit_code == 0

    for at, round in rounds {
      day = at + 2
      skip_days(1)
      for meddling in round { shop.meddle(meddling, day) }
      write_good_tables(rights, launches)
      shop.has_good_tables = mistakes[at] is none
      if mistakes[at] is some(mistake) { mistake.make() }

      masters = contents("master")
      preview = run_command("sync {folders} --dry-run")
      result = run_sync()
      expect without_destinations(result.stdout) == without_destinations(preview.stdout)
      expect result.exit_code == preview.exit_code and result.stderr == preview.stderr
      if not shop.has_good_tables { expect result.exit_code == 1 }

      for item in Item.all {
        shop.sync(item, day)
        for place in Place.all {
          expect read_file(place.path(item)) == shop.files.get((item, place))
        }
      }

      expect contents("markets/uk") == shop.files.values().sorted()
      expect contents("markets/.seasons/set-aside") == shop.set_aside.sorted()
      expect contents("master") == masters
    }
  })
}
