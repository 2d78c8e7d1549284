// Writes the tables, with and without mistakes.
import server/scenarios { read_file, remove_file, write_file }

pub fn as_lines(lines: [Text]) -> Text { lines.map(line => "{line}\n").join("") }

fn write_table(name: Str, header: Str, rows: [Text]) {
  write_file("tables/{name}", "{header}\n{as_lines(rows)}")
}

pub fn write_rights(rows: [Text]) {
  write_table("rights.csv", "picture,markets,from,until", rows)
}

pub fn write_launches(rows: [Text]) {
  write_table("launches.csv", "product,market,launch,views", rows)
}

pub fn write_zones(rows: [Text]) { write_table("zones.csv", "market,zone", rows) }
pub fn write_regions(rows: [Text]) { write_table("regions.csv", "region,markets", rows) }
pub fn write_bans(rows: [Text]) { write_table("bans.csv", "picture,markets,from,until", rows) }

pub const saved_tables = "markets/.seasons/last-good-tables"

pub const bad_row = "hat/studio/front.jpg,uk,2027-01-01,31/03/2027"

pub type Mistake = bad_right | bad_launch | bad_zone | empty_table | missing_table | not_text

// What's still readable in the rights allows more than it did.
pub fn Mistake.make(self) {
  rights = (read_file("tables/rights.csv") else panic("the tables are good")).replace(
    "2027-03-",
    "2028-03-",
  )
  write_file("tables/rights.csv", rights)
  match self {
    :bad_right => write_file("tables/rights.csv", "{rights}{bad_row}\n")
    :bad_launch => write_launches(["coat,uk,,front"])
    :bad_zone => write_zones(["jp,Tokyo"])
    :empty_table => write_file("tables/launches.csv", "")
    :missing_table => remove_file("tables/launches.csv")
    :not_text => write_file("tables/zones.csv", [0xff, 0xfe])
  }
}
