// The tables and masters that scenes start from.
import server/scenarios { remove_file, write_file }
import /src/main { run_sync, with_files }
import ./disk { write_masters }
import ./sheets { write_launches, write_regions, write_rights }

// The coat launches with the beach shoot, whose front expires first. Japan has only the studio's.
pub const rights_table = """
  picture,markets,from,until
  coat/beach/front.jpg,uk,2027-01-01,2027-03-10
  coat/beach/back.jpg,uk,2027-01-01,forever
  coat/studio/front.jpg,*,2027-01-01,2027-03-20
  coat/studio/back.png,*,2027-01-01,2027-03-25

  """

pub const launch_table = """
  product,market,launch,views
  coat,uk,2027-03-01,front back
  coat,jp,2027-03-05,front back

  """

pub const beach_set = "beach back, beach front"
pub const studio_set = "studio back, studio front"

pub const front_ban = "coat/beach/front.jpg,uk,2027-03-01,2027-03-02"

pub fn with_shop(scene: fn()) {
  with_files(
    [
      ("tables/rights.csv", rights_table),
      ("tables/launches.csv", launch_table),
      ("master/coat/beach/front.jpg", "beach front"),
      ("master/coat/beach/back.jpg", "beach back"),
      ("master/coat/studio/front.jpg", "studio front"),
      ("master/coat/studio/back.png", "studio back"),
      ("markets/README", "a folder for each market"),
    ],
    scene,
  )
}

// The hat has a beach shoot too, which needn't be the coat's.
pub fn launch_hat() {
  write_file("master/hat/beach/front.jpg", "hat front")
  write_file("tables/rights.csv", "{rights_table}hat/beach/front.jpg,uk,2027-01-01,forever\n")
  write_file("tables/launches.csv", "{launch_table}hat,uk,2027-03-01,front\n")
}

pub fn without_row(picture: Str) -> Text {
  rights_table.lines().filter(row => not row.starts_with(picture)).join("\n")
}

// Starts with no tables and just these masters.
pub fn with_masters(paths: Str, scene: fn()) {
  with_files([("markets/uk/notes.txt", "ours")], () => {
    write_masters(paths)
    scene()
  })
}

pub const range_launches = """
  product,market,launch,views
  coat,fr,2020-01-01,front back
  coat,us,2020-01-01,front back
  hat,de,2020-01-01,front
  hat,fr,2020-01-01,front

  """

pub fn with_range(scene: fn()) {
  with_shop(() => {
    remove_file("master/coat/studio/back.png")
    write_masters("coat/beach/front.jpg coat/beach/back.jpg")
    write_masters("coat/beach/front.CR2 coat/beach/front.png")
    write_masters("coat/studio/front.jpg coat/studio/back.jpg")
    write_masters("hat/beach/front.jpg hat/studio/front.jpg")
    write_file("tables/launches.csv", range_launches)
    write_regions(["eu,fr de"])
    write_file("markets/fr/notes.txt", "ours")
    scene()
  })
}

pub fn write_beach_markets(markets: Str) {
  write_rights([
    "*/beach/*.jpg,{markets},2020-01-01,forever",
    "*/studio/*.png,uk,2020-01-01,forever",
  ])
}

// The coat's and the hat's beach fronts are one photograph.
pub fn with_shared_front(scene: fn()) {
  with_masters(
    "coat/beach/front.jpg coat/beach/back.jpg coat/studio/front.png coat/studio/back.png",
    () => {
      write_file("master/hat/beach/front.jpg", "coat/beach/front.jpg")
      write_launches([
        "coat,uk,2020-01-01,front back",
        "hat,de,2020-01-01,front",
        "hat,fr,2020-01-01,front",
        "hat,uk,2020-01-01,front",
      ])
      write_regions(["eu,fr de"])
      write_beach_markets("eu uk -de")
      scene()
    },
  )
}

// The coat's beach set is up, with a converted front.
pub fn with_converted_coat(scene: fn()) {
  with_masters("coat/beach/front.jpg coat/beach/back.jpg", () => {
    write_launches(["coat,uk,2020-01-01,front back"])
    write_rights(["*/beach/*.jpg,uk,2020-01-01,2027-03-10"])
    expect run_sync().exit_code == 0
    write_file("markets/uk/coat/front.webp", "converted")
    scene()
  })
}
