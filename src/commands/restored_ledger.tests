// A ledger that's older than its tables, as one from a backup may be.
import server/scenarios { read_file, run_command, write_file }
import ./scenes {
  address_header, folder_contents, import_rows, lose, out_of_date, publish_layout, publish_rows,
  read_ledger, with_new_ledger, with_portfolio,
}

test "an older ledger is refused until the tables are moved away" with scenarios {
  with_portfolio(() => {
    backup = read_ledger()
    expect publish_rows(["Sea,dawn,a", "Sea,noon,c,12:00:00"]).exit_code == 0
    other: List<Text> = ["Sea,dawn,a", "Sea,noon,d,12:30:00"]
    write_file("links/ledger.json", backup)
    before = folder_contents()
    expect publish_rows(other, each("", "--dry-run")) == out_of_date("/sea/noon/")
    expect folder_contents() == before

    lose("addresses.csv")
    lose("redirects.csv")
    expect publish_rows(other).exit_code == 0
  })
}

test "an address that the ledger lacks is found in any column of addresses" with scenarios {
  (table, text, lacked) = each(
    ("addresses", "{address_header}\n/sea/noon/,/sea/,Sea,noon,,c0\n", "/sea/noon/"),
    ("addresses", "{address_header}\n/sea/dawn/,/sky/,Sky,dawn,,a0\n", "/sky/"),
    ("redirects", "from,status,to\n/sea/noon/,410,\n", "/sea/noon/"),
    ("redirects", "from,status,to\n/été/,503,\n", "/été/"),
    ("redirects", "from,status,to\n/?p=7,410,\n", "/?p=7"),
    ("redirects", "from,status,to\n/sea/dawn,301,/sea/dawn/\n", "/sea/dawn"),
    ("redirects", "\u{feff}from,status,to\r\n\"/sea/\",301,\"/sky/\"\r\n", "/sky/"),
  )

  with_portfolio(() => {
    write_file("links/{table}.csv", text)
    expect run_command("publish first") == out_of_date(lacked)
  })
}

test "a table that's older or not in its usual form is written afresh" with scenarios {
  (table, bytes) = each(
    ("addresses", concat([address_header, "\n/sea/dawn/,/sea/,/a/,/b/,/c/,a0\n"])),
    ("addresses", concat(["from,status,to\n/sky/,410,\n"])),
    ("redirects", concat(["from,status,to\n/sea/,301,/sk"])),
    ("redirects", concat(["from,status,to\n/sky/,410\n"])),
    ("redirects", concat(["from,status,to\n/sky/,410,\n\""])),
    ("redirects", concat(["from,status,to\n/sky/,410,\n", [0xff]])),
    ("redirects", concat(["\""])),
    ("redirects", concat([""])),
  )

  with_portfolio(() => {
    before = folder_contents()
    write_file("links/{table}.csv", bytes)
    expect run_command("publish first").exit_code == 0
    expect folder_contents() == before
  })
}

test "a ledger that only lacks an imported address is refused" with scenarios {
  with_portfolio(() => {
    expect import_rows("/old/a,/sea/dawn/").exit_code == 0
    backup = read_ledger()
    lacked = each("/Photos/42.html", "/?p=7", "/a/b/c/", "/old/a/", "/sea/dawn")
    expect import_rows("{lacked},/sea/dawn/").exit_code == 0
    expect run_command("publish first").exit_code == 0
    write_file("links/ledger.json", backup)
    options = each("", "--dry-run")
    expect run_command("publish first {options}") == out_of_date(lacked)
    expect import_rows("{lacked},/sea/dusk/", options) == out_of_date(lacked)
    expect read_ledger() == backup
  })
}

test "a ledger from before an address was mended and published is refused" with scenarios {
  with_portfolio(() => {
    mended = each("/old", "/sea/noon/")
    expect import_rows("{mended},{each("f", "/sky/", "gone")}").exit_code == 0
    backup = read_ledger()
    expect import_rows("{mended},/sea/dawn/").exit_code == 0
    expect publish_rows([if mended == "/old" { "Sea,dawn,a" } else { "Sea,noon,a" }]).exit_code == 0
    write_file("links/ledger.json", backup)
    expect import_rows("{mended},/sea/dusk/") == out_of_date(mended)
    expect run_command("publish first") == out_of_date(mended)
  })
}

type Room = sea | sky
type Print = a | b
type Layouts = List<List<(Room, Print)>> where 1 <= it.size <= 4
type Table = addresses | redirects

// Any cell that starts with a slash, whichever column it's in.
fn cells_with_addresses() -> List<Text> {
  Table.all.flat_map(table => {
    text = read_file("links/{table}.csv") else ""
    text.split_in(ascii_set(",\n")).filter(cell => cell.starts_with("/")).map(cell => Text(cell))
  })
}

test "a restored ledger is used only if the tables have nothing newer" (
  layouts: Layouts,
  restored: u8,
  lost: Table?,
) with scenarios {
  with_new_ledger(() => {
    var backups: List<(Text, List<Text>)> = [(read_ledger(), [])]
    for layout in layouts {
      text = layout.map(((room, print)) => "{room}:{print}").join(" ")
      expect publish_layout(text).exit_code <= 1
      backups.push((read_ledger(), cells_with_addresses()))
    }

    (backup, used_by_then) = backups[Int(restored) % backups.size]
    write_file("links/ledger.json", backup)
    if lost is some(table) { lose("{table}.csv") }
    newer = cells_with_addresses().filter(address => not used_by_then.has(address))
    before = folder_contents()
    for options in ["--dry-run", ""] {
      outcome = publish_layout("sea:c", options)
      if newer.is_empty() {
        expect outcome.exit_code == 0
      } else {
        expect newer.any(address => outcome == out_of_date(address))
        expect folder_contents() == before
      }
    }
  })
}
