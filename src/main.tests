// These tests run the real main on a simulated machine.
import server/scenarios {
  CommandResult, check_all_or_nothing, check_concurrent, main_host, read_file, run_command,
  write_file,
}
import ./samples

const folder_files: List<Text> = ["ledger.json", "addresses.csv", "redirects.csv", "uncertain.csv"]

fn with_empty_disk(scene: fn()) { scenarios.run(main, autostart: false, scene) }

fn with_new_ledger(scene: fn()) {
  with_empty_disk(() => {
    expect run_command("init") == CommandResult {}
    scene()
  })
}

// Runs a scene after one publication, with more listings to choose from.
fn with_portfolio(scene: fn()) {
  with_new_ledger(() => {
    write_file("first", samples.listing_text(["Sea,dawn,a,06:00:00", "Sea,dusk,b,21:00:00"]))
    write_file("renamed", samples.listing_text(["Coast,dawn,a", "Coast,noon,c,12:00:00"]))
    write_file("rival", samples.listing_text(["Coast,noon,d,12:30:00"]))
    write_file("divided", samples.listing_text(["Early,dawn,a", "Late,dusk,b"]))
    write_file("edited", samples.listing_text(["Coast,dawn,a", "Coast,night,f,21:00:00"]))
    write_file("links.csv", samples.import_text("/coast/noon,/sea/dusk/ /?p=7,gone"))
    expect run_command("publish first").exit_code == 0
    scene()
  })
}

fn folder_contents() -> List<Text?> { folder_files.map(name => read_file("links/{name}")) }

fn refused(message: Str) -> CommandResult {
  CommandResult { exit_code: 2, stderr: "portfolio-links: {message}\n" }
}

test "addresses are remembered from one run to the next" with scenarios {
  with_portfolio(() => {
    expect run_command("publish renamed").exit_code == 1
    expect run_command("publish first").exit_code == 1
    expect run_command("publish rival").exit_code == 0
    expect read_file("links/addresses.csv") == """
      address,gallery_address,gallery,file,title,checksum
      /coast/noon-2/,/coast/,Coast,noon,,d000000000000000

      """
  })
}

test "a clear rearrangement is ready to publish" with scenarios {
  with_portfolio(() => {
    expect publish_rows(["Sea,dawn,a", "Sea,dusk,b", "Sea,noon,c,12:00:00"]).exit_code == 0
    expect run_command("publish renamed") == CommandResult {
      stdout: "withdrawn: /sea/dusk/\n2 picture pages, 3 redirects, 1 gone, 0 on hold, 0 questions to settle\n",
    }

    expect read_file("links/uncertain.csv") == "question,about,candidate,evidence\n"
    expect read_file("links/redirects.csv") == """
      from,status,to
      /sea/,301,/coast/
      /sea/dawn/,301,/coast/dawn/
      /sea/dusk/,410,
      /sea/noon/,301,/coast/noon/

      """
  })
}

test "uncertain matches are listed, and the exit code says so" with scenarios {
  with_portfolio(() => {
    expect run_command("publish edited") == CommandResult {
      exit_code: 1,
      stdout: "1 picture page, 1 redirect, 0 gone, 2 on hold, 2 questions to settle\n",
    }

    expect read_file("links/uncertain.csv") == """
      question,about,candidate,evidence
      "f000000000000000","night in Coast (line 3)","/sea/dusk/","same capture details and another name"
      "/sea/","vanished gallery","/coast/","took 1 of its pictures"
      "/sea/","vanished gallery","","settle the pictures first: 1 of its own still uncertain"

      """
    expect read_file("links/redirects.csv") == """
      from,status,to
      /sea/,503,
      /sea/dawn/,301,/coast/dawn/
      /sea/dusk/,503,

      """
  })
}

test "answers are saved together or not at all, and used by the next publication" with scenarios {
  with_portfolio(() => {
    expect run_command("publish edited").exit_code == 1
    expect run_command("settle f=new /sea/=/moon/")
      == refused(`"/moon/" is neither gone nor a live gallery's address`)
    expect run_command("publish edited").exit_code == 1
    expect run_command("settle f=/sea/dusk/")
      == CommandResult { stdout: "Recorded. Run publish again to update the tables.\n" }
    expect run_command("publish edited").exit_code == 0
    expect read_file("links/redirects.csv") == """
      from,status,to
      /sea/,301,/coast/
      /sea/dawn/,301,/coast/dawn/
      /sea/dusk/,301,/coast/night/

      """
  })
}

test "a dry run shows the withdrawals and questions, and changes nothing" with scenarios {
  with_portfolio(() => {
    before = folder_contents()
    expect run_command("publish --dry-run rival").stdout
      .starts_with("withdrawn: /sea/dawn/\nwithdrawn: /sea/dusk/\n")
    expect run_command("publish --dry-run divided") == CommandResult {
      exit_code: 1,
      stdout: """
        question,about,candidate,evidence
        "/sea/","vanished gallery","/early/","took 1 of its pictures"
        "/sea/","vanished gallery","/late/","took 1 of its pictures"
        2 picture pages, 2 redirects, 0 gone, 1 on hold, 1 question to settle

        """,
    }

    expect folder_contents() == before
  })
}

fn publish_text(text: Str, options: Str = "") -> CommandResult {
  write_file("listing.csv", text)
  run_command("publish listing.csv {options}")
}

fn publish_rows(rows: [Text], options: Str = "") -> CommandResult {
  publish_text(samples.listing_text(rows), options)
}

fn publish_layout(layout: Str, options: Str = "") -> CommandResult {
  publish_rows(samples.layout_rows(layout), options)
}

fn import_rows(rows: Str, options: Str = "") -> CommandResult {
  write_file("old.csv", samples.import_text(rows))
  run_command("import old.csv {options}")
}

fn has_redirect(row: Str) -> Bool {
  read_file("links/redirects.csv")?.contains("\n{row}\n") == true
}

test "a gallery that's emptied in stages leads to where its pictures went" with scenarios {
  with_new_ledger(() => {
    expect publish_layout("Iceland:abcd") == CommandResult {
      stdout: "4 picture pages, 0 redirects, 0 gone, 0 on hold, 0 questions to settle\n",
    }

    expect publish_layout("Coast:abc Iceland:d") == CommandResult {
      stdout: "4 picture pages, 3 redirects, 0 gone, 0 on hold, 0 questions to settle\n",
    }

    expect publish_layout("Coast:abc Misc:d", "--dry-run") == CommandResult {
      exit_code: 1,
      stdout: """
        question,about,candidate,evidence
        "/iceland/","vanished gallery","/coast/","took 3 of its pictures"
        "/iceland/","vanished gallery","/misc/","took 1 of its pictures"
        4 picture pages, 4 redirects, 0 gone, 1 on hold, 1 question to settle

        """,
    }

    expect publish_layout("Hills:b Coast:a", "--dry-run") == CommandResult {
      exit_code: 1,
      stdout: """
        question,about,candidate,evidence
        "/iceland/","vanished gallery","/coast/","took 1 of its pictures"
        "/iceland/","vanished gallery","/hills/","took 1 of its pictures"
        withdrawn: /coast/c/
        withdrawn: /iceland/d/
        2 picture pages, 3 redirects, 3 gone, 1 on hold, 1 question to settle

        """,
    }

    expect publish_layout("Coast:abc") == CommandResult {
      stdout: """
        withdrawn: /iceland/d/
        3 picture pages, 4 redirects, 1 gone, 0 on hold, 0 questions to settle

        """,
    }

    expect has_redirect("/iceland/,301,/coast/")
    expect publish_layout("Shore:abc") == CommandResult {
      stdout: "3 picture pages, 8 redirects, 1 gone, 0 on hold, 0 questions to settle\n",
    }

    expect has_redirect("/iceland/,301,/shore/")
    expect publish_layout("") == CommandResult {
      stdout: """
        withdrawn: /shore/a/
        withdrawn: /shore/b/
        withdrawn: /shore/c/
        0 picture pages, 0 redirects, 13 gone, 0 on hold, 0 questions to settle

        """,
    }
  })
}

test "a gallery that's moved by copying is asked about, even if it was gone" with scenarios {
  with_new_ledger(() => {
    expect publish_layout("Iceland:abc Best:a Coast:ab").exit_code == 0
    expect publish_layout("Iceland:c Best:a Coast:ab").exit_code == 0
    expect publish_layout("Best:a Coast:ab", "--dry-run") == CommandResult {
      exit_code: 1,
      stdout: """
        question,about,candidate,evidence
        "/iceland/","vanished gallery","/coast/","shows 2 of its earlier pictures"
        "/iceland/","vanished gallery","/best/","shows 1 of its earlier pictures"
        withdrawn: /iceland/c/
        3 picture pages, 2 redirects, 1 gone, 1 on hold, 1 question to settle

        """,
    }

    expect publish_layout("").exit_code == 0
    expect has_redirect("/iceland/,410,")
    expect publish_layout("Coast:a Best:a").exit_code == 1
    expect has_redirect("/iceland/,503,")
    expect read_file("links/uncertain.csv") == """
      question,about,candidate,evidence
      "/iceland/","vanished gallery","/best/","shows 1 of its earlier pictures"
      "/iceland/","vanished gallery","/coast/","shows 1 of its earlier pictures"

      """
    (answer, row) = each(("/coast/", "/iceland/,301,/coast/"), ("gone", "/iceland/,410,"))
    expect run_command("settle /iceland/={answer}").exit_code == 0
    expect publish_layout("Coast:a Best:a").exit_code == 0
    expect has_redirect(row)
  })
}

test "a ledger is never started by accident, or over another" with scenarios {
  with_portfolio(() => {
    no_ledger = "there's no ledger here. Name its folder with --folder, or start one with init"
    expect run_command("--folder other publish first") == refused(no_ledger)
    expect run_command("--folder . publish first") == refused(no_ledger)
    expect run_command("init") == refused("this folder already has a ledger")
    expect run_command("init --folder other") == CommandResult {}
    expect run_command("publish first --folder other").exit_code == 0
  })
}

fn lose(name: Str) {
  main_host().edit_disk(disk => { _ = disk.files.swap_remove("links/{name}") })
}

test "a lost ledger isn't replaced by an empty one" with scenarios {
  with_portfolio(() => {
    lose("ledger.json")
    expect read_file("links/ledger.json") is none
    expect run_command("init") == refused(
      "this folder has tables but no ledger. Restore ledger.json from a backup, "
        + "or move the tables away to start afresh"
    )
    expect read_file("links/ledger.json") is none
  })
}

test "no address is reused while any file shows that the folder was in use" with scenarios {
  kept = each(folder_files)
  lost = folder_files.filter(name => name != kept and each(true, false))
  with_portfolio(() => {
    for name in lost { lose(name) }
    write_file("other", samples.listing_text(["Sea,dawn,e,09:00:00", "Sea,dawn,a"]))
    for command in ["publish other", "init", "publish other"] { _ = run_command(command) }
    expect read_file("links/addresses.csv")?.contains("/sea/dawn/,/sea/,Sea,dawn,,e") != true
  })
}

fn read_ledger() -> Text {
  read_file("links/ledger.json") else panic("there's no ledger")
}

fn out_of_date(address: Str) -> CommandResult {
  refused(
    "the tables have {address}, which ledger.json lacks. Restore the newer ledger, "
      + "or move the tables away to go on with this one"
  )
}

test "an older ledger is refused until the tables are moved away" with scenarios {
  with_portfolio(() => {
    backup = read_ledger()
    expect publish_rows(["Sea,dawn,a", "Sea,noon,c,12:00:00"]).exit_code == 0
    other: List<Text> = ["Sea,dawn,a", "Sea,noon,d,12:30:00"]
    write_file("links/ledger.json", backup)
    before = folder_contents()
    expect publish_rows(other, each("", "--dry-run")) == out_of_date("/sea/noon/")
    expect folder_contents() == before

    lose("addresses.csv")
    lose("redirects.csv")
    expect publish_rows(other).exit_code == 0
  })
}

const address_header = "address,gallery_address,gallery,file,title,checksum"

test "an address that the ledger lacks is found in any column of addresses" with scenarios {
  (table, text, lacked) = each(
    ("addresses", "{address_header}\n/sea/noon/,/sea/,Sea,noon,,c0\n", "/sea/noon/"),
    ("addresses", "{address_header}\n/sea/dawn/,/sky/,Sky,dawn,,a0\n", "/sky/"),
    ("redirects", "from,status,to\n/sea/noon/,410,\n", "/sea/noon/"),
    ("redirects", "from,status,to\n/été/,503,\n", "/été/"),
    ("redirects", "from,status,to\n/?p=7,410,\n", "/?p=7"),
    ("redirects", "from,status,to\n/sea/dawn,301,/sea/dawn/\n", "/sea/dawn"),
    ("redirects", "\u{feff}from,status,to\r\n\"/sea/\",301,\"/sky/\"\r\n", "/sky/"),
  )

  with_portfolio(() => {
    write_file("links/{table}.csv", text)
    expect run_command("publish first") == out_of_date(lacked)
  })
}

test "a table that's older or not in its usual form is written afresh" with scenarios {
  (table, bytes) = each(
    ("addresses", concat([address_header, "\n/sea/dawn/,/sea/,/a/,/b/,/c/,a0\n"])),
    ("addresses", concat(["from,status,to\n/sky/,410,\n"])),
    ("redirects", concat(["from,status,to\n/sea/,301,/sk"])),
    ("redirects", concat(["from,status,to\n/sky/,410\n"])),
    ("redirects", concat(["from,status,to\n/sky/,410,\n\""])),
    ("redirects", concat(["from,status,to\n/sky/,410,\n", [0xff]])),
    ("redirects", concat(["\""])),
    ("redirects", concat([""])),
  )

  with_portfolio(() => {
    before = folder_contents()
    write_file("links/{table}.csv", bytes)
    expect run_command("publish first").exit_code == 0
    expect folder_contents() == before
  })
}

type Room = sea | sky
type Print = a | b
type Layouts = List<List<(Room, Print)>> where 1 <= it.size <= 4
type Table = addresses | redirects

// Any cell that starts with a slash, whichever column it's in.
fn cells_with_addresses() -> List<Text> {
  Table.all.flat_map(table => {
    text = read_file("links/{table}.csv") else ""
    text.split_in(ascii_set(",\n")).filter(cell => cell.starts_with("/")).map(cell => Text(cell))
  })
}

test "a restored ledger is used only if the tables have nothing newer" (
  layouts: Layouts,
  restored: u8,
  lost: Table?,
) with scenarios {
  with_new_ledger(() => {
    var backups: List<(Text, List<Text>)> = [(read_ledger(), [])]
    for layout in layouts {
      text = layout.map(((room, print)) => "{room}:{print}").join(" ")
      expect publish_layout(text).exit_code <= 1
      backups.push((read_ledger(), cells_with_addresses()))
    }

    (backup, used_by_then) = backups[Int(restored) % backups.size]
    write_file("links/ledger.json", backup)
    if lost is some(table) { lose("{table}.csv") }
    newer = cells_with_addresses().filter(address => not used_by_then.has(address))
    before = folder_contents()
    for options in ["--dry-run", ""] {
      outcome = publish_layout("sea:c", options)
      if newer.is_empty() {
        expect outcome.exit_code == 0
      } else {
        expect newer.any(address => outcome == out_of_date(address))
        expect folder_contents() == before
      }
    }
  })
}

// Saved before departures were recorded. The picture a has left Sea, Sky keeps Day as its successor
// although Best ties with it, and Old has an answer.
const ledger_without_departures: [u8] = embed "ledger_without_departures.json"

test "an older ledger keeps its links, and counts departures from then on" with scenarios {
  with_portfolio(() => {
    write_file("links/ledger.json", ledger_without_departures)
    for table in Table.all { lose("{table}.csv") }
    expect publish_layout("Sea:c Coast:a Hills:b Day:d Best:d").exit_code == 0
    expect publish_layout("Coast:a Hills:b Day:d Best:d").exit_code == 1
    expect read_file("links/uncertain.csv") == """
      question,about,candidate,evidence
      "/sea/","vanished gallery","/hills/","took 1 of its pictures"

      """
    expect read_file("links/redirects.csv") == """
      from,status,to
      /old/,301,/coast/
      /old/e/,410,
      /sea/,503,
      /sea/a/,301,/coast/a/
      /sea/b/,301,/hills/b/
      /sea/c/,410,
      /sky/,301,/day/
      /sky/d/,301,/day/d/

      """
  })
}

// The parts of a ledger as earlier versions wrote them.
fn write_ledger(catalog: Str, owners: Str, galleries: Str, answers: Str = "") {
  write_file(
    "links/ledger.json",
    "\{\"catalog\":\{{catalog}},\"addresses\":\{\"owners\":\{{owners}}},"
      + "\"galleries\":\{{galleries}},\"answers\":\{{answers}}}",
  )
}

test "a question from an earlier version stays open until a former name is given" with scenarios {
  with_new_ledger(() => {
    write_ledger(
      `"photos":[{"capture":{"second":"2019-06-01 04:00:00"},"names":["a"],"galleries":["/sea/"]}],`
        + `"pictures":{"a000000000000000":0}`,
      `"/sea/rock/":0`,
      `"/sea/":{"is_live":false,"members":[{"photo":0}]}`,
      `"b000000000000000":"awaited","c000000000000000":"awaited"`,
    )

    wrong: List<Text> = ["Sea,a.jpg,b,04:00:00"]
    expect publish_rows(wrong, "--dry-run") == CommandResult {
      exit_code: 1,
      stdout: """
        question,about,candidate,evidence
        "b000000000000000","a.jpg in Sea (line 2)","/sea/rock/","same capture details and same name in the same gallery"
        0 picture pages, 0 redirects, 0 gone, 2 on hold, 1 question to settle

        """,
    }

    expect publish_rows(wrong).exit_code == 1
    expect publish_rows(["Sea,rock.jpg,c,04:00:00,a.jpg"]) == CommandResult {
      stdout: "1 picture page, 0 redirects, 0 gone, 0 on hold, 0 questions to settle\n",
    }
  })
}

test "a shortened fraction or camera is asked about, and a burst isn't" with scenarios {
  with_new_ledger(() => {
    expect publish_rows([
      "Sea,a.jpg as Rock,a,04:00:00.123",
      "Sea,b.jpg as Dawn,b,05:00:00,,Canon EOS R5",
      "Sea,1.jpg as One,c,06:00:00.1",
      "Sea,2.jpg as Two,d,06:00:00.4",
    ]).exit_code == 0

    exports: List<Text> = [
      "Sea,y.jpg as Rock,e,04:00:00.12",
      "Sea,z.jpg as Dawn,f,05:00:00,,EOS R5",
      "Sea,1.jpg as One,1,06:00:00.1",
      "Sea,2.jpg as Two,2,06:00:00.4",
    ]

    expect publish_rows(exports, "--dry-run") == CommandResult {
      exit_code: 1,
      stdout: """
        question,about,candidate,evidence
        "e000000000000000","y.jpg in Sea (line 2)","/sea/rock/","same second and another name"
        "f000000000000000","z.jpg in Sea (line 3)","/sea/dawn/","same second and another name"
        2 picture pages, 0 redirects, 0 gone, 2 on hold, 2 questions to settle

        """,
    }
  })
}

test "a ledger from an earlier version remembers details from then on" with scenarios {
  with_new_ledger(() => {
    write_ledger(
      `"photos":[{"capture":{"second":"2019-06-01 04:00:00"},"names":["1"],"galleries":["/sea/"]},`
        + `{"capture":{"second":"2019-06-01 04:00:00"},"names":["2"],"galleries":["/sea/"]}],`
        + `"pictures":{"a000000000000000":0,"b000000000000000":1}`,
      `"/sea/one/":0,"/sea/two/":1`,
      `"/sea/":{"is_live":true,"members":[{"photo":0},{"photo":1}]}`,
    )

    expect publish_rows(["Sea,1.jpg as One,a,05:00:00", "Sea,2.jpg as Two,b,04:00:00"])
      == CommandResult {
        stdout: "2 picture pages, 0 redirects, 0 gone, 0 on hold, 0 questions to settle\n",
      }

    expect publish_rows(["Sea,2.jpg as One,c,04:00:00"], "--dry-run") == CommandResult {
      exit_code: 1,
      stdout: """
        question,about,candidate,evidence
        "c000000000000000","2.jpg in Sea (line 2)","/sea/two/","same capture details and same name in the same gallery"
        "c000000000000000","2.jpg in Sea (line 2)","/sea/one/","same second and another name"
        0 picture pages, 0 redirects, 0 gone, 3 on hold, 1 question to settle

        """,
    }
  })
}

fn add_imports(saved: Str, members: Str) -> Text {
  saved.replace(`"answers": {}`, "\"answers\": \{}, \"imports\": \{{members}}")
}

test "the ledger says nothing of imports until there's one" with scenarios {
  with_portfolio(() => {
    saved = read_ledger()
    expect not saved.contains("imports")
    write_file(
      "links/ledger.json",
      add_imports(saved, `"addresses": ["/old"], "targets": {"/old/": {"photo": 1}}`),
    )
    expect run_command("publish first").exit_code == 0
    expect has_redirect("/old,301,/sea/dusk/") and read_ledger().contains("imports")
  })
}

test "the ledger has its last questions only while a picture is uncertain" with scenarios {
  with_portfolio(() => {
    expect not read_ledger().contains("last_asked")
    expect run_command("publish edited").exit_code == 1
    expect read_ledger().contains("last_asked")
    if each(true, false) {
      expect run_command("settle f=/sea/dusk/").exit_code == 0
      expect run_command("publish edited").exit_code == 0
    } else {
      expect run_command("publish first").exit_code == 0
    }

    expect not read_ledger().contains("last_asked")
  })
}

test "a damaged ledger is left as it is" with scenarios {
  with_portfolio(() => {
    saved = read_ledger()
    damaged: Text = each(
      "",
      "\{}",
      `{"catalog":{},"addresses":{}}`,
      `{"catalog":`,
      saved.replace(`"/sea/dusk/": 1`, `"/sea/dusk/": 2`),
      saved.replace(`"/sea/dusk/": 1`, `"/sea/dusk/": 0`),
      saved.replace(`"/sea/dusk/": 1`, `"/dusk/": 1`),
      saved.replace(`"/sea/dusk/": 1`, `"/sea/dusk/1.html": 1`),
      saved.replace(`"/sea/dusk/": "b`, `"/sea/dusk/": "a`),
      saved.replace(`"/sea/dusk/": "b`, `"/sea/noon/": "c`),
      saved.replace(`"/sea/": {`, `"/sea/noon/": {`),
      saved.replace(`"b000000000000000": 1`, `"b000000000000000": 2`),
      saved.replace(`"photo": 1`, `"photo": 2`),
      saved.replace(`"departed": []`, `"departed": [{"photo": 2}]`),
      saved.replace(`"answers": {}`, `"answers": {"f000000000000000": {"same_as": 2}}`),
      saved.replace(`"answers"`, `"last_asked": {"/sea/": {"f000000000000000": 2}}, "answers"`),
      add_imports(saved, `"addresses": ["/old"], "targets": {"/old/": {"photo": 2}}`),
      add_imports(saved, `"addresses": [], "targets": {"/old": "gone"}`),
      add_imports(saved, `"addresses": ["/old"], "targets": {}`),
    )

    write_file("links/ledger.json", damaged)
    outcome = run_command("publish first")
    expect outcome.exit_code == 2 and outcome.stderr.contains("ledger.json is damaged")
    expect read_file("links/ledger.json") == damaged
  })
}

test "a listing that can't be used changes nothing" with scenarios {
  with_portfolio(() => {
    saved = read_file("links/ledger.json")
    expect publish_rows(["Sky,cloud,e", "Sky,,f"])
      == refused("line 3 of the listing: the file is blank")
    expect run_command("publish nothing") == refused(`"nothing": no such file or folder`)
    expect run_command("publish links/{each("addresses", "redirects", "uncertain")}.csv")
      == refused("the listing is one of the files that publish writes")
    expect read_file("links/ledger.json") == saved
  })
}

test "an earlier site's links are brought in, mended and kept working" with scenarios {
  with_new_ledger(() => {
    write_ledger(`"photos":[],"pictures":{}`, "", "")
    expect import_rows(
      "https://example.com/Photos/42.html,a /sea/dawn,a /sea/gull/,c "
        + "/albums/%C3%A9t%C3%A9.html,/sea/ /?p=7,gone /first-light/,b "
        + "/Photos/43.html,c1 /Photos/42.html,a"
    )
      == CommandResult {
        stdout: """
          waiting: /Photos/42.html
          waiting: /sea/dawn
          waiting: /sea/gull/
          waiting: /albums/été.html
          waiting: /first-light/
          waiting: /Photos/43.html
          7 imported, 0 unchanged

          """,
      }

    expect publish_rows([
      "Sea,a.jpg as Rock,a,10:00:00",
      "Sea,b.jpg as Dawn,b,11:00:00",
      "Sea,c.jpg as Gull,c,12:00:00",
    ])
      == CommandResult {
        stdout: "3 picture pages, 4 redirects, 2 gone, 0 on hold, 0 questions to settle\n",
      }

    expect read_file("links/redirects.csv") == """
      from,status,to
      /?p=7,410,
      /Photos/42.html,301,/sea/rock/
      /Photos/43.html,410,
      /albums/été.html,301,/sea/
      /first-light/,301,/sea/dawn-2/
      /sea/dawn,301,/sea/rock/

      """
    rock = "Coast,a.jpg as Rock,a,10:00:00"
    gull = "Coast,c.jpg as Gull,c,12:00:00"
    expect publish_rows([rock, gull]) == CommandResult {
      stdout: """
        withdrawn: /sea/dawn-2/
        2 picture pages, 6 redirects, 4 gone, 0 on hold, 0 questions to settle

        """,
    }

    expect import_rows("/Photos/44.html,a /coast/gull,/sea/rock/") == refused(
      "line 3 of the import file: /coast/gull is already used or imported for something else"
    )
    expect import_rows(
      "/Photos/44.html,/sea/rock/ /Photos/43.html,c /Photos/42.html,/coast/rock/ "
        + "/Photos/45.html,d /albums/cliffs.html,/cliffs/"
    )
      == CommandResult {
        stdout: "waiting: /Photos/45.html\nwaiting: /albums/cliffs.html\n4 imported, 1 unchanged\n",
      }

    mist = "First Light,e.jpg as Mist,e,2020-01-01 08:00:00"
    expect publish_rows([rock, gull, mist], each("", "--dry-run")) == refused(
      `line 4 of the listing: the gallery "First Light" would be at /first-light/, `
        + "which was imported for a picture"
    )
    expect publish_rows([gull, "Cliffs,stone.jpg as Rock,d,10:00:00"]) == CommandResult {
      exit_code: 1,
      stdout: "1 picture page, 4 redirects, 3 gone, 7 on hold, 1 question to settle\n",
    }
  })
}

test "an import changes only the ledger, and nothing if it's refused or a dry run" with scenarios {
  with_portfolio(() => {
    before = folder_contents()
    rows = "/one,/sea/dawn/ /two,/sky/"
    expect import_rows("{rows} {each("/,gone", "/x,dawn", "/one/,gone", "/sea,gone")}").exit_code
      == 2
    printed = CommandResult { stdout: "waiting: /two\n2 imported, 0 unchanged\n" }
    expect import_rows(rows, "--dry-run") == printed
    expect folder_contents() == before
    expect import_rows(rows) == printed
    expect folder_files.filter(name => not before.has(read_file("links/{name}"))) == ["ledger.json"]
  })
}

test "a ledger that only lacks an imported address is refused" with scenarios {
  with_portfolio(() => {
    expect import_rows("/old/a,/sea/dawn/").exit_code == 0
    backup = read_ledger()
    lacked = each("/Photos/42.html", "/?p=7", "/a/b/c/", "/old/a/", "/sea/dawn")
    expect import_rows("{lacked},/sea/dawn/").exit_code == 0
    expect run_command("publish first").exit_code == 0
    write_file("links/ledger.json", backup)
    options = each("", "--dry-run")
    expect run_command("publish first {options}") == out_of_date(lacked)
    expect import_rows("{lacked},/sea/dusk/", options) == out_of_date(lacked)
    expect read_ledger() == backup
  })
}

test "a ledger from before an address was mended and published is refused" with scenarios {
  with_portfolio(() => {
    mended = each("/old", "/sea/noon/")
    expect import_rows("{mended},{each("f", "/sky/", "gone")}").exit_code == 0
    backup = read_ledger()
    expect import_rows("{mended},/sea/dawn/").exit_code == 0
    expect publish_rows([if mended == "/old" { "Sea,dawn,a" } else { "Sea,noon,a" }]).exit_code == 0
    write_file("links/ledger.json", backup)
    expect import_rows("{mended},/sea/dusk/") == out_of_date(mended)
    expect run_command("publish first") == out_of_date(mended)
  })
}

fn recorded(lines: Str) -> CommandResult {
  CommandResult { stdout: "{lines}Recorded. Run publish again to update the tables.\n" }
}

fn asked_nothing_in(gallery: Str) -> CommandResult {
  refused("the last publish asked about no picture in {gallery}")
}

test "whole galleries are answered at once, with exceptions" with scenarios {
  with_new_ledger(() => {
    home = "Home,h.jpg,8,2021-01-01 12:00:00"
    expect publish_rows([
      "Smith,001.jpg,a,10:00:00",
      "Smith,002.jpg,b,10:05:00",
      "Scans,s1.jpg,c",
      "Scans,s2.jpg,d",
      "Scans,s3.jpg,e",
      "Sea,1.jpg as Rock,f,2020-07-01 08:00:00",
      "Sea,2.jpg as Gull,9,2020-07-01 09:00:00",
      home,
    ]).exit_code == 0

    rows: List<Text> = [
      "Jones,001.jpg,1,2024-05-04 14:00:00",
      "Jones,002.jpg,2,2024-05-04 14:05:00",
      "Scans,s1.jpg,3",
      "Scans,s2.jpg,4",
      "Scans,s3.jpg,5",
      "Sea,2.jpg as Rock,6,2020-07-01 08:00:00",
      "Sea,1.jpg as Gull,7,2020-07-01 09:00:00",
      home,
      "Home,s1.jpg,3",
    ]

    expect publish_rows(rows) == CommandResult {
      exit_code: 1,
      stdout: "1 picture page, 0 redirects, 0 gone, 10 on hold, 8 questions to settle\n",
    }

    saved = read_ledger()
    expect run_command("settle /jones/=new /smith/=likeliest") == asked_nothing_in("/smith/")
    expect read_ledger() == saved
    expect run_command("settle /home/=likeliest") == recorded("/home/: 1 answered\n")
    expect run_command("settle /scans=likeliest 5000=new") == recorded("/scans/: 3 answered\n")
    expect publish_rows(rows) == CommandResult {
      exit_code: 1,
      stdout: """
        withdrawn: /scans/s3/
        5 picture pages, 0 redirects, 1 gone, 6 on hold, 5 questions to settle

        """,
    }

    expect run_command("settle /sea/=new /jones/=new /sea/=likeliest")
      == recorded("/sea/: 2 answered\n/jones/: 2 answered\n/sea/: 2 answered\n")
    expect publish_rows(rows) == CommandResult {
      stdout: """
        withdrawn: /smith/001/
        withdrawn: /smith/002/
        9 picture pages, 0 redirects, 4 gone, 0 on hold, 0 questions to settle

        """,
    }

    expect read_file("links/addresses.csv") == """
      {address_header}
      /jones/001/,/jones/,Jones,001.jpg,,1000000000000000
      /jones/002/,/jones/,Jones,002.jpg,,2000000000000000
      /scans/s1/,/scans/,Scans,s1.jpg,,3000000000000000
      /scans/s2/,/scans/,Scans,s2.jpg,,4000000000000000
      /scans/s3-2/,/scans/,Scans,s3.jpg,,5000000000000000
      /sea/rock/,/sea/,Sea,2.jpg,Rock,6000000000000000
      /sea/gull/,/sea/,Sea,1.jpg,Gull,7000000000000000
      /home/h/,/home/,Home,h.jpg,,8000000000000000
      /home/s1/,/home/,Home,s1.jpg,,3000000000000000

      """
    expect run_command("settle /sea/=likeliest") == asked_nothing_in("/sea/")
  })
}

test "a gallery's questions outlast an import, a dry run and a refused listing" with scenarios {
  with_portfolio(() => {
    expect run_command("publish edited --dry-run").exit_code == 1
    expect run_command("settle /coast/=new") == asked_nothing_in("/coast/")
    expect run_command("publish edited").exit_code == 1
    expect import_rows("/old,/sea/dawn/").exit_code == 0
    expect publish_rows(["Sky,dusk,e"], "--dry-run").exit_code == 1
    expect publish_rows(["Sky,dusk,e", "Old,dawn,d"]).exit_code == 2
    expect run_command("settle /sky/=new") == asked_nothing_in("/sky/")
    expect run_command("settle /coast/=likeliest /sea/=gone") == recorded("/coast/: 1 answered\n")
    expect run_command("publish edited").exit_code == 0
    expect has_redirect("/sea/dusk/,301,/coast/night/") and has_redirect("/sea/,410,")
  })
}

test "a ledger from an earlier version needs a publication before a gallery is answered"
    with scenarios {
  (answer, needs_publishing) = each(("awaited", true), ("new", true), ("lapsed", false))
  with_new_ledger(() => {
    write_ledger(
      `"photos":[{"names":["a"],"galleries":["/sea/"]}],"pictures":{"a000000000000000":0}`,
      `"/sea/a/":0`,
      `"/sea/":{"is_live":false,"members":[{"photo":0}]}`,
      "\"b000000000000000\":\"{answer}\"",
    )

    write_file("links/uncertain.csv", "question,about,candidate,evidence\n")

    // Saving the ledger for another answer doesn't hide that.
    expect run_command("settle /sea/=gone") == recorded("")
    too_early = refused(
      "this ledger is from an earlier version, "
        + "so run publish again before you answer for all of /sea/"
    )
    expect run_command("settle /sea/=new")
      == if needs_publishing { too_early } else { asked_nothing_in("/sea/") }
    expect publish_rows(["Sea,a,c"]).exit_code == 1
    expect run_command("settle /sea/=new") == recorded("/sea/: 1 answered\n")
  })
}

test "questions that an earlier version ordered can only be answered new" with scenarios {
  with_new_ledger(() => {
    expect publish_rows(["Sea,a,a"]).exit_code == 0
    expect publish_rows(["Sea,a,b"]).exit_code == 1
    saved = read_ledger().cut_text(`"last_clear"`).0
    write_file("links/ledger.json", "{saved.trim().trim_suffix(",")}}")

    expect run_command("settle /sea/=new") == recorded("/sea/: 1 answered\n")
    expect run_command("settle /sea/=likeliest") == refused(
      "this ledger is from an earlier version, "
        + "so run publish again before you answer for all of /sea/"
    )
    expect publish_rows(["Sea,a,c"]).exit_code == 1
    expect run_command("settle /sea/=likeliest") == recorded("/sea/: 1 answered\n")
  })
}

fn not_shown(gallery: Str) -> CommandResult {
  refused(
    "uncertain.csv doesn't show the ledger's last questions, "
      + "so run publish again before you answer for all of {gallery}"
  )
}

test "a restored ledger doesn't answer with a candidate that the table hasn't first"
    with scenarios {
  with_new_ledger(() => {
    expect publish_rows(["Sea,1 as Rock,a", "Sea,2 as Gull,b"]).exit_code == 0
    expect publish_rows(["Sea,1 as Gull,c"]).exit_code == 1
    backup = read_ledger()
    expect publish_rows(["Sea,2 as Gull,c"]).exit_code == 1
    write_file("links/ledger.json", backup)
    expect run_command("settle /sea/=likeliest") == not_shown("/sea/")
    expect read_ledger() == backup

    expect run_command("publish listing.csv").exit_code == 1
    expect run_command("settle /sea/=likeliest") == recorded("/sea/: 1 answered\n")
    expect run_command("publish listing.csv").exit_code == 0
    expect read_file("links/redirects.csv") == "from,status,to\n/sea/rock/,410,\n"
  })
}

test "only the answers for a whole gallery need uncertain.csv" with scenarios {
  with_portfolio(() => {
    expect run_command("publish edited").exit_code == 1
    table = read_file("links/uncertain.csv") else panic("it was written")
    lose("uncertain.csv")
    if each(true, false) {
      write_file(
        "links/uncertain.csv",
        each(
          concat([""]),
          concat([table.lines()[0]]),
          concat([table, "\""]),
          concat([table, [0xff]]),
          concat([table, "e000000000000000,,/sea/dawn/,\n"]),
          concat([table.replace("/sea/dusk/", "/sea/noon/")]),
        ),
      )
    }

    saved = read_ledger()
    for reply in ["new", "likeliest"] {
      expect run_command("settle f=new /coast/={reply}") == not_shown("/coast/")
    }

    expect read_ledger() == saved
    expect run_command("settle f=new /sea/=gone") == recorded("")
  })
}

// An uncertain picture has the name of Rock, of Gull or of both.
type Stranger = c | d
type Namesake = rock | gull
type Strangers = List<(Room, Namesake, Stranger)> where it.size <= 3
type Listings = List<Strangers> where 1 <= it.size <= 3

// The first candidate that uncertain.csv has for each stranger, if it asks about it.
fn first_candidates(table: Str) -> List<Text?> {
  Stranger.all.map(stranger => {
    row = try table.lines().first_where(line => line.starts_with("\"{stranger}"))
    Text(row.split(',').list()[2])
  })
}

test "a gallery is answered only if the ledger and the table ask the same" (
  listings: Listings,
  ledger_from: u8,
  table_from: u8,
  is_new: Bool,
) with scenarios {
  with_new_ledger(() => {
    expect publish_rows(["Sea,rock,a", "Sea,gull,b"]).exit_code == 0
    var ledgers = List<Text>(), tables = List<Text>()
    for strangers in listings {
      rows = strangers.map(((room, name, stranger)) => "{room},{name},{stranger}")
      expect publish_rows(rows).exit_code <= 1
      ledgers.push(read_ledger())
      tables.push(read_file("links/uncertain.csv") else panic("it was written"))
    }

    restored = Int(ledger_from) % listings.size
    table = tables[Int(table_from) % listings.size]
    write_file("links/ledger.json", ledgers[restored])
    write_file("links/uncertain.csv", table)
    outcome = run_command("settle /sea/={if is_new { "new" } else { "likeliest" }}")
    if first_candidates(table) != first_candidates(tables[restored]) {
      expect outcome == not_shown("/sea/") and read_ledger() == ledgers[restored]
    } else if listings[restored].any(row => row.0 is :sea) {
      expect outcome.exit_code == 0
    } else {
      expect outcome == asked_nothing_in("/sea/")
    }
  })
}

// Anna was withdrawn and the other scans renumbered. Sea and Lake each show two exports.
const ledger_without_last_shown: [u8] = embed "ledger_without_last_shown.json"

test "an older ledger learns what was last shown, and then only clear pictures are answered"
    with scenarios {
  with_new_ledger(() => {
    write_file("links/ledger.json", ledger_without_last_shown)
    unchanged = """
      gallery,file,title,checksum,taken,former_name
      Scans,1.jpg,Ben,a2a2a2a2a2a2a2a2,,
      Scans,2.jpg,Cleo,a3a3a3a3a3a3a3a3,,
      Paris,001.jpg,Louvre,a4a4a4a4a4a4a4a4,,
      Rome,001.jpg,Forum,a5a5a5a5a5a5a5a5,,
      Rolls,r1/01.jpg,Roll 1,a6a6a6a6a6a6a6a6,,
      Rolls,r2/01.jpg,Roll 2,a7a7a7a7a7a7a7a7,,
      Rolls,h.jpg,House,a8a8a8a8a8a8a8a8,,
      Jones,07.jpg,Vows,a9a9a9a9a9a9a9a9,2019-06-01 07:00:00,
      Burst,x.jpg,One,b1b1b1b1b1b1b1b1,2019-06-01 08:00:00,
      Burst,y.jpg,Two,b2b2b2b2b2b2b2b2,2019-06-01 08:00:00,
      Hills,k1.jpg,Peak,b3b3b3b3b3b3b3b3,2019-06-01 09:00:00,
      Sea,d.jpg,Dawn,b4b4b4b4b4b4b4b4,2019-06-01 10:00:00,
      Lake,m.jpg,Mist,b6b6b6b6b6b6b6b6,2019-06-01 11:00:00,
      Sea,bw/d.jpg,Dawn in mono,b5b5b5b5b5b5b5b5,2019-06-01 10:00:00,
      Lake,bw/m.jpg,Mist,b7b7b7b7b7b7b7b7,2019-06-01 11:00:00,

      """
    expect publish_text(unchanged) == CommandResult {
      stdout: "15 picture pages, 0 redirects, 2 gone, 0 on hold, 0 questions to settle\n",
    }

    exported = """
      gallery,file,title,checksum,taken,former_name
      Scans,1.jpg,Ben,c1c1c1c1c1c1c1c1,,
      Scans,2.jpg,Cleo,c2c2c2c2c2c2c2c2,,
      Paris,paris-001.jpg,Louvre,c3c3c3c3c3c3c3c3,,001.jpg
      Rome,rome-001.jpg,Forum,c4c4c4c4c4c4c4c4,,001.jpg
      Rolls,r1/01.jpg,Roll 1,a6a6a6a6a6a6a6a6,,
      Rolls,r2/01.jpg,Roll 2,c5c5c5c5c5c5c5c5,,
      Rolls,h.jpg,House,a8a8a8a8a8a8a8a8,,
      Rolls,b/h.jpg,Hut,c6c6c6c6c6c6c6c6,,
      Jones,07.jpg,Vows,c7c7c7c7c7c7c7c7,2019-06-01 06:00:00,
      Burst,p.jpg,One,c8c8c8c8c8c8c8c8,2019-06-01 08:00:00,
      Burst,q.jpg,Two,c9c9c9c9c9c9c9c9,2019-06-01 08:00:00,
      Hills,k1.jpg,Tarn,d1d1d1d1d1d1d1d1,2019-06-01 05:00:00,
      Hills,k2.jpg,Peak,d2d2d2d2d2d2d2d2,2019-06-01 09:00:00,
      Coast,d.jpg,Dawn,b4b4b4b4b4b4b4b4,2019-06-01 10:00:00,
      Coast,bw/d.jpg,Dawn in mono,b5b5b5b5b5b5b5b5,2019-06-01 10:00:00,
      Lake,bw/m.jpg,Mist,b7b7b7b7b7b7b7b7,2019-06-01 11:00:00,
      Lake,m.jpg,Mist,b6b6b6b6b6b6b6b6,2019-06-01 11:00:00,

      """
    expect publish_text(exported, "--dry-run") == CommandResult {
      exit_code: 1,
      stdout: """
        question,about,candidate,evidence
        "c1c1c1c1c1c1c1c1","1.jpg in Scans (line 2)","/scans/ben/","no capture details to compare and same name in the same gallery"
        "c1c1c1c1c1c1c1c1","1.jpg in Scans (line 2)","/scans/anna/","no capture details to compare and same name in the same gallery (gone)"
        "c2c2c2c2c2c2c2c2","2.jpg in Scans (line 3)","/scans/cleo/","no capture details to compare and same name in the same gallery"
        "c2c2c2c2c2c2c2c2","2.jpg in Scans (line 3)","/scans/ben/","no capture details to compare and same name in the same gallery"
        "c3c3c3c3c3c3c3c3","paris-001.jpg in Paris (line 4)","/paris/louvre/","no capture details to compare and its former name"
        "c3c3c3c3c3c3c3c3","paris-001.jpg in Paris (line 4)","/rome/forum/","no capture details to compare and its former name"
        "c4c4c4c4c4c4c4c4","rome-001.jpg in Rome (line 5)","/rome/forum/","no capture details to compare and its former name"
        "c4c4c4c4c4c4c4c4","rome-001.jpg in Rome (line 5)","/paris/louvre/","no capture details to compare and its former name"
        "c5c5c5c5c5c5c5c5","r2/01.jpg in Rolls (line 7)","/rolls/roll-2/","no capture details to compare and same name in the same gallery"
        "c5c5c5c5c5c5c5c5","r2/01.jpg in Rolls (line 7)","/rolls/roll-1/","no capture details to compare and same name in the same gallery (still listed)"
        "c6c6c6c6c6c6c6c6","b/h.jpg in Rolls (line 9)","/rolls/house/","no capture details to compare and same name in the same gallery (still listed)"
        "c7c7c7c7c7c7c7c7","07.jpg in Jones (line 10)","/jones/vows/","other capture details and same name in the same gallery"
        "c7c7c7c7c7c7c7c7","07.jpg in Jones (line 10)","/scans/old/","no capture details to compare and same name (gone)"
        "c8c8c8c8c8c8c8c8","p.jpg in Burst (line 11)","/burst/one/","same capture details and another name"
        "c8c8c8c8c8c8c8c8","p.jpg in Burst (line 11)","/burst/two/","same capture details and another name"
        "c9c9c9c9c9c9c9c9","q.jpg in Burst (line 12)","/burst/one/","same capture details and another name"
        "c9c9c9c9c9c9c9c9","q.jpg in Burst (line 12)","/burst/two/","same capture details and another name"
        "d1d1d1d1d1d1d1d1","k1.jpg in Hills (line 13)","/hills/peak/","other capture details and same name in the same gallery"
        "d2d2d2d2d2d2d2d2","k2.jpg in Hills (line 14)","/hills/peak/","same capture details and another name"
        6 picture pages, 3 redirects, 2 gone, 15 on hold, 11 questions to settle

        """,
    }

    expect run_command("publish listing.csv") == CommandResult {
      exit_code: 1,
      stdout: "6 picture pages, 3 redirects, 2 gone, 15 on hold, 11 questions to settle\n",
    }

    expect run_command(
      "settle c8c8=/burst/one/ /scans/=likeliest /paris/=likeliest /rome/=likeliest "
        + "/rolls/=likeliest /jones/=likeliest /burst/=likeliest /hills/=likeliest"
    )
      == CommandResult {
        stdout: """
          /scans/: 2 answered
          /paris/: 1 answered
          /rome/: 1 answered
          /rolls/: 1 answered, 1 skipped
          /jones/: 1 answered
          /burst/: 0 answered, 2 skipped
          /hills/: 0 answered, 2 skipped
          Recorded. Run publish again to update the tables.

          """,
      }

    expect run_command("publish listing.csv") == CommandResult {
      exit_code: 1,
      stdout: "13 picture pages, 3 redirects, 2 gone, 3 on hold, 4 questions to settle\n",
    }

    expect has_redirect("/sea/dawn-in-mono/,301,/coast/dawn-in-mono/")
    expect read_file("links/addresses.csv")?.contains("/lake/mist/,/lake/,Lake,m.jpg,Mist,b6")
      == true

    // This lacks the last question.
    write_file(
      "links/uncertain.csv",
      """
        question,about,candidate,evidence
        "c6c6c6c6c6c6c6c6","b/h.jpg in Rolls (line 9)","/rolls/house/","no capture details to compare and same name in the same gallery (still listed)"
        "c9c9c9c9c9c9c9c9","q.jpg in Burst (line 12)","/burst/two/","same capture details and another name"
        "d1d1d1d1d1d1d1d1","k1.jpg in Hills (line 13)","/hills/peak/","other capture details and same name in the same gallery"

        """,
    )
    expect run_command("settle /hills/=new") == not_shown("/hills/")
  })
}

// Smith has been retired, and is on hold for a tie between Brown and Green.
const ledger_with_title_card: [u8] = embed "ledger_with_title_card.json"

test "a retired gallery waits for its own picture, and doesn't follow a title card" with scenarios {
  with_new_ledger(() => {
    write_file("links/ledger.json", ledger_with_title_card)
    with_jones = """
      gallery,file,title,checksum,taken,former_name
      Brown,2.jpg,Cake,bbbbbbbbbbbbbbbb,2019-06-01 02:00:00,
      Green,3.jpg,Rings,cccccccccccccccc,2019-06-01 03:00:00,
      Jones,4.jpg,Dance,dddddddddddddddd,2019-06-01 04:00:00,
      Brown,card.jpg,Thank you,ffffffffffffffff,,
      Green,card.jpg,Thank you,ffffffffffffffff,,
      Jones,card.jpg,Thank you,ffffffffffffffff,,

      """
    expect publish_text(with_jones, "--dry-run") == CommandResult {
      exit_code: 1,
      stdout: """
        question,about,candidate,evidence
        "/smith/","vanished gallery","/jones/","took 1 of its pictures"
        6 picture pages, 1 redirect, 1 gone, 1 on hold, 1 question to settle

        """,
    }

    renamed = """
      gallery,file,title,checksum,taken,former_name
      Smith Wedding,1.jpg,Vows,1111111111111111,2019-06-01 01:00:00+0200,
      Brown,2.jpg,Cake,2222222222222222,2019-06-01 02:00:00 -0500,
      Green,3.jpg,Rings,3333333333333333,2019-06-01 03:00:00.25+02,
      Smith Wedding,card.jpg,Thank you,ffffffffffffffff,,
      Brown,card.jpg,Thank you,ffffffffffffffff,,
      Green,card.jpg,Thank you,ffffffffffffffff,,

      """
    expect publish_text(renamed) == CommandResult {
      stdout: "6 picture pages, 3 redirects, 0 gone, 0 on hold, 0 questions to settle\n",
    }

    expect has_redirect("/smith/,301,/smith-wedding/")
  })
}

test "the help has every form of answer" with scenarios {
  with_empty_disk(() => {
    help = run_command(each("--help", "settle --help")).stdout
    for reply in ["GALLERY", "gone", "new", "likeliest"] { expect help.contains("GALLERY={reply}") }
    for reply in ["ADDRESS", "new"] { expect help.contains("CHECKSUM={reply}") }
  })
}

table Concurrent | arguments: Str {
  renamed        | "publish renamed"
  rival          | "publish rival"
  settle_gallery | "settle /sea/=gone"
  settle_picture | "settle f=new"
  import_links   | "import links.csv"
}

test "two commands at once act as if one ran after the other" with scenarios {
  set_time_limit(120s)
  first = each(Concurrent.all)
  second = each(Concurrent.all)
  with_portfolio(() => check_concurrent(first.arguments, second.arguments))
}

// A refused answer saves nothing, so it can only lose an update while there's a question to answer.
test "an answer that's given during another command loses nothing" with scenarios {
  answer = each(Concurrent.settle_gallery, Concurrent.settle_picture)
  other = each(Concurrent.all)
  with_portfolio(() => {
    expect run_command("publish edited").exit_code == 1
    check_concurrent(answer.arguments, other.arguments)
  })
}

test "a gallery that's answered during another command loses nothing" with scenarios {
  other = each(Concurrent.all)
  with_portfolio(() => {
    expect run_command("publish edited").exit_code == 1
    check_concurrent("settle /coast/=likeliest", other.arguments)
  })
}

test "a ledger that's started twice at once is started once" with scenarios {
  with_empty_disk(() => check_concurrent("init", "init"))
}

// A dry run shows the ledger's state. The tables are compared once the command has been run again.
test "a publication that's cut short is finished by running it again" with scenarios {
  with_portfolio(() => check_all_or_nothing("publish renamed", reads: ["publish -n rival"]))
}

test "answers that are cut short are all saved or all lost" with scenarios {
  with_portfolio(() => {
    expect run_command("publish edited").exit_code == 1
    answer = each("f=new", "/coast/=likeliest")
    check_all_or_nothing("settle {answer} /sea/=gone", reads: ["publish -n edited"])
  })
}

test "an import that's cut short is all saved or all lost" with scenarios {
  with_portfolio(() => check_all_or_nothing("import links.csv", reads: ["import -n links.csv"]))
}
