// A market's name that hides a pasted character is a mistake.
import codec
import server/scenarios { CommandResult, read_file, write_file }
import /src/main { run_sync, skip_days }
import ./helpers/disk { shown }
import ./helpers/messages { expect_outcome }
import ./helpers/sheets { saved_tables, write_rights }
import ./helpers/shops { with_masters, with_shared_front, with_shop, write_beach_markets }

test "pasted text doesn't defeat an exception" with scenarios {
  with_shared_front(() => {
    write_beach_markets("eu uk\u{a0}-de")
    expect_outcome(run_sync(), 2, "rights.csv: line 2: markets has U+00A0", [])

    write_beach_markets("eu uk -de")
    expect_outcome(run_sync(), 0, "", [
      "add fr/hat/front.jpg from hat/beach/front.jpg",
      "add uk/coat/front.jpg from coat/beach/front.jpg",
      "add uk/coat/back.jpg from coat/beach/back.jpg",
      "add uk/hat/front.jpg from hat/beach/front.jpg",
    ])

    write_beach_markets("eu uk \u{2013}de")
    expect_outcome(run_sync(), 1, "rights.csv: line 2: markets has U+2013", [])
  })
}

// Every cell that names markets or regions, in a row that's good whatever name stands for NAME.
table MarketCell | file: Str      | header: Str                   | row: Str {
  right          | "rights.csv"   | "picture,markets,from,until"  | "*/beach/*.jpg,uk NAME,2020-01-01,forever"
  ban            | "bans.csv"     | "picture,markets,from,until"  | "*/*/*.jpg,* -uk -NAME,2020-01-01,forever"
  launch         | "launches.csv" | "product,market,launch,views" | "hat,NAME,2020-01-01,front"
  zone           | "zones.csv"    | "market,zone"                 | "NAME,UTC"
  region         | "regions.csv"  | "region,markets"              | "NAME,fr"
  member         | "regions.csv"  | "region,markets"              | "eu,fr NAME"
}

fn MarketCell.write(self, name: Str) {
  write_file("tables/{@file}", "{@header}\n{@row.replace("NAME", name)}\n")
}

// Spaces, then dashes and minus signs, and then invisible characters.
const pasted_codes = """
  0085 00A0 1680 2003 2009 2028 202F 3000
  02D7 2010 2011 2013 2014 2043 207B 2212 2796 FE63 FF0D
  009F 00AD 034F 200B 200D 200E 202E 2060 2800 3164 FE0F FEFF FFFC E0020
  """

test "wherever a market's name hides a pasted character, it's named and nothing is copied"
    with scenarios {
  with_shop(() => {
    cell = each(MarketCell.all)
    shape = each("?de", "d?e", "de?")
    for code in pasted_codes.words() {
      number = code.parse_digits(16) else panic("it's a number")
      char = Char.of(u32(number)) else panic("it's a character")
      cell.write(shape.replace("?", "{char}"))
      result = run_sync()
      expect result.exit_code == 2 and shown("uk") == ""
      expect result.stderr.contains("{cell.file}: line 2: ") and result.stderr.contains("U+{code}")
    }
  })
}

test "a market's name may be in any script" with scenarios {
  with_shop(() => {
    name = each("österreich", "o\u{308}sterreich", "côte-d’ivoire", "ニュージーランド", "भारत")
    cell = each(MarketCell.all)
    if cell is :ban { MarketCell.member.write(name) }
    cell.write(name)
    expect run_sync() is CommandResult { exit_code: 0, stderr: "", .. }
  })
}

test "cells that name no market may have any spaces and dashes" with scenarios {
  with_masters("t\u{2011}shirt/été\u{a0}27/front.jpg", () => {
    write_rights(["*/été\u{a0}27/*.jpg,uk,2020-01-01,forever"])
    write_file(
      "tables/launches.csv",
      "\u{feff}product,market,launch,views,note\nt\u{2011}shirt,uk,2020-01-01,front,\u{2014}",
    )
    expect run_sync() is CommandResult { exit_code: 0, stderr: "", .. }
    expect read_file("markets/uk/t\u{2011}shirt/front.jpg") is not none
  })
}

// An earlier release saved these, with a no-break space before `-de`:
//   coat/beach/front.jpg,uk fr -de,2027-01-01,2027-03-10
const tables_with_pasted_text =
  "3WWKWoZ3AYIguGPWdLp4037gWFFwaWN0dXJlLG1hcmtldHMsZnJvbSx1bnRpbApjb2F0L2JlYWNoL2Zyb250Lmpw"
    + "Zyx1ayBmcsKgLWRlLDIwMjctMDEtMDEsMjAyNy0wMy0xMApYNXByb2R1Y3QsbWFya2V0LGxhdW5jaCx2aWV3cwpj"
    + "b2F0LHVrLDIwMjctMDEtMDEsZnJvbnQK4OAB"

test "last good tables that were saved with a pasted character still serve" with scenarios {
  with_shop(() => {
    write_file(saved_tables, codec.from_base64(tables_with_pasted_text) else panic("it's base64"))
    write_rights(["coat/beach/front.jpg,uk fr\u{a0}-de,2027-01-01,2027-03-10"])
    write_file("markets/uk/coat/front.jpg", "beach front")
    expect_outcome(run_sync(), 1, "U+00A0", [])
    skip_days(10)
    expect_outcome(run_sync(), 1, "U+00A0", [
      "remove uk/coat/front.jpg: coat/beach/front.jpg has expired",
    ])
  })
}
