// Answering questions, through the whole command.
import server/scenarios { CommandResult, read_file, run_command, write_file }
import ../main { with_empty_disk }
import ./scenes {
  address_header, asked_nothing_in, has_redirect, import_rows, lose, not_shown, publish_rows,
  publish_text, read_ledger, recorded, refused, with_new_ledger, with_portfolio,
}

test "answers are saved together or not at all, and used by the next publication" with scenarios {
  with_portfolio(() => {
    expect run_command("publish edited").exit_code == 1
    expect run_command("settle f=new /sea/=/moon/")
      == refused(`"/moon/" is neither gone nor a live gallery's address`)
    expect run_command("publish edited").exit_code == 1
    expect run_command("settle f=/sea/dusk/")
      == CommandResult { stdout: "Recorded. Run publish again to update the tables.\n" }
    expect run_command("publish edited").exit_code == 0
    expect read_file("links/redirects.csv") == """
      from,status,to
      /sea/,301,/coast/
      /sea/dawn/,301,/coast/dawn/
      /sea/dusk/,301,/coast/night/

      """
  })
}

test "whole galleries are answered at once, with exceptions" with scenarios {
  with_new_ledger(() => {
    home = "Home,h.jpg,8,2021-01-01 12:00:00"
    expect publish_rows([
      "Smith,001.jpg,a,10:00:00",
      "Smith,002.jpg,b,10:05:00",
      "Scans,s1.jpg,c",
      "Scans,s2.jpg,d",
      "Scans,s3.jpg,e",
      "Sea,1.jpg as Rock,f,2020-07-01 08:00:00",
      "Sea,2.jpg as Gull,9,2020-07-01 09:00:00",
      home,
    ]).exit_code == 0

    rows: List<Text> = [
      "Jones,001.jpg,1,2024-05-04 14:00:00",
      "Jones,002.jpg,2,2024-05-04 14:05:00",
      "Scans,s1.jpg,3",
      "Scans,s2.jpg,4",
      "Scans,s3.jpg,5",
      "Sea,2.jpg as Rock,6,2020-07-01 08:00:00",
      "Sea,1.jpg as Gull,7,2020-07-01 09:00:00",
      home,
      "Home,s1.jpg,3",
    ]

    expect publish_rows(rows) == CommandResult {
      exit_code: 1,
      stdout: "1 picture page, 0 redirects, 0 gone, 10 on hold, 8 questions to settle\n",
    }

    saved = read_ledger()
    expect run_command("settle /jones/=new /smith/=likeliest") == asked_nothing_in("/smith/")
    expect read_ledger() == saved
    expect run_command("settle /home/=likeliest") == recorded("/home/: 1 answered\n")
    expect run_command("settle /scans=likeliest 5000=new") == recorded("/scans/: 3 answered\n")
    expect publish_rows(rows) == CommandResult {
      exit_code: 1,
      stdout: """
        withdrawn: /scans/s3/
        5 picture pages, 0 redirects, 1 gone, 6 on hold, 5 questions to settle

        """,
    }

    expect run_command("settle /sea/=new /jones/=new /sea/=likeliest")
      == recorded("/sea/: 2 answered\n/jones/: 2 answered\n/sea/: 2 answered\n")
    expect publish_rows(rows) == CommandResult {
      stdout: """
        withdrawn: /smith/001/
        withdrawn: /smith/002/
        9 picture pages, 0 redirects, 4 gone, 0 on hold, 0 questions to settle

        """,
    }

    expect read_file("links/addresses.csv") == """
      {address_header}
      /jones/001/,/jones/,Jones,001.jpg,,1000000000000000
      /jones/002/,/jones/,Jones,002.jpg,,2000000000000000
      /scans/s1/,/scans/,Scans,s1.jpg,,3000000000000000
      /scans/s2/,/scans/,Scans,s2.jpg,,4000000000000000
      /scans/s3-2/,/scans/,Scans,s3.jpg,,5000000000000000
      /sea/rock/,/sea/,Sea,2.jpg,Rock,6000000000000000
      /sea/gull/,/sea/,Sea,1.jpg,Gull,7000000000000000
      /home/h/,/home/,Home,h.jpg,,8000000000000000
      /home/s1/,/home/,Home,s1.jpg,,3000000000000000

      """
    expect run_command("settle /sea/=likeliest") == asked_nothing_in("/sea/")
  })
}

test "a gallery's questions outlast an import, a dry run and a refused listing" with scenarios {
  with_portfolio(() => {
    expect run_command("publish edited --dry-run").exit_code == 1
    expect run_command("settle /coast/=new") == asked_nothing_in("/coast/")
    expect run_command("publish edited").exit_code == 1
    expect import_rows("/old,/sea/dawn/").exit_code == 0
    expect publish_rows(["Sky,dusk,e"], "--dry-run").exit_code == 1
    expect publish_rows(["Sky,dusk,e", "Old,dawn,d"]).exit_code == 2
    expect run_command("settle /sky/=new") == asked_nothing_in("/sky/")
    expect run_command("settle /coast/=likeliest /sea/=gone") == recorded("/coast/: 1 answered\n")
    expect run_command("publish edited").exit_code == 0
    expect has_redirect("/sea/dusk/,301,/coast/night/") and has_redirect("/sea/,410,")
  })
}

test "a restored ledger doesn't answer with a candidate that the table hasn't first"
    with scenarios {
  with_new_ledger(() => {
    expect publish_rows(["Sea,1 as Rock,a", "Sea,2 as Gull,b"]).exit_code == 0
    expect publish_rows(["Sea,1 as Gull,c"]).exit_code == 1
    backup = read_ledger()
    expect publish_rows(["Sea,2 as Gull,c"]).exit_code == 1
    write_file("links/ledger.json", backup)
    expect run_command("settle /sea/=likeliest") == not_shown("/sea/")
    expect read_ledger() == backup

    expect run_command("publish listing.csv").exit_code == 1
    expect run_command("settle /sea/=likeliest") == recorded("/sea/: 1 answered\n")
    expect run_command("publish listing.csv").exit_code == 0
    expect read_file("links/redirects.csv") == "from,status,to\n/sea/rock/,410,\n"
  })
}

test "only the answers for a whole gallery need uncertain.csv" with scenarios {
  with_portfolio(() => {
    expect run_command("publish edited").exit_code == 1
    table = read_file("links/uncertain.csv") else panic("it was written")
    lose("uncertain.csv")
    if each(true, false) {
      write_file(
        "links/uncertain.csv",
        each(
          concat([""]),
          concat([table.lines()[0]]),
          concat([table, "\""]),
          concat([table, [0xff]]),
          concat([table, "e000000000000000,,/sea/dawn/,\n"]),
          concat([table.replace("/sea/dusk/", "/sea/noon/")]),
        ),
      )
    }

    saved = read_ledger()
    for reply in ["new", "likeliest"] {
      expect run_command("settle f=new /coast/={reply}") == not_shown("/coast/")
    }

    expect read_ledger() == saved
    expect run_command("settle f=new /sea/=gone") == recorded("")
  })
}

type Room = sea | sky

// An uncertain picture has the name of Rock, of Gull or of both.
type Stranger = c | d
type Namesake = rock | gull
type Strangers = List<(Room, Namesake, Stranger)> where it.size <= 3
type Listings = List<Strangers> where 1 <= it.size <= 3

// The first candidate that uncertain.csv has for each stranger, if it asks about it.
fn first_candidates(table: Str) -> List<Text?> {
  Stranger.all.map(stranger => {
    row = try table.lines().first_where(line => line.starts_with("\"{stranger}"))
    Text(row.split(',').list()[2])
  })
}

test "a gallery is answered only if the ledger and the table ask the same" (
  listings: Listings,
  ledger_from: u8,
  table_from: u8,
  is_new: Bool,
) with scenarios {
  with_new_ledger(() => {
    expect publish_rows(["Sea,rock,a", "Sea,gull,b"]).exit_code == 0
    var ledgers = List<Text>(), tables = List<Text>()
    for strangers in listings {
      rows = strangers.map(((room, name, stranger)) => "{room},{name},{stranger}")
      expect publish_rows(rows).exit_code <= 1
      ledgers.push(read_ledger())
      tables.push(read_file("links/uncertain.csv") else panic("it was written"))
    }

    restored = Int(ledger_from) % listings.size
    table = tables[Int(table_from) % listings.size]
    write_file("links/ledger.json", ledgers[restored])
    write_file("links/uncertain.csv", table)
    outcome = run_command("settle /sea/={if is_new { "new" } else { "likeliest" }}")
    if first_candidates(table) != first_candidates(tables[restored]) {
      expect outcome == not_shown("/sea/") and read_ledger() == ledgers[restored]
    } else if listings[restored].any(row => row.0 is :sea) {
      expect outcome.exit_code == 0
    } else {
      expect outcome == asked_nothing_in("/sea/")
    }
  })
}

test "every kind of answer is taken in one command, from a spreadsheet's listing" with scenarios {
  with_empty_disk(() => {
    in_site = "--folder site"
    expect run_command("init {in_site}") == CommandResult {}
    write_file(
      "site/ledger.json",
      `{"catalog":{"photos":[],"pictures":{}},"addresses":{"owners":{}},"galleries":{},"answers":{}}`,
    )
    first = """
      Gallery;File;Title;Checksum;Taken
      Été 2019;1.jpg;Rock;a1a1a1a1a1a1a1a1;2019-06-01 10:00:00
      Été 2019;2.jpg;Dawn;a2a2a2a2a2a2a2a2;2019-06-01 11:00:00
      Été 2019;3.jpg;Gull;a3a3a3a3a3a3a3a3;2019-06-01 12:00:00
      Scans;r1/01.jpg;Roll 1;b1b1b1b1b1b1b1b1;
      Scans;r2/01.jpg;Roll 2;b2b2b2b2b2b2b2b2;
      Scans;r3/01.jpg;Roll 3;b3b3b3b3b3b3b3b3;
      Scans;r4/01.jpg;Roll 4;b4b4b4b4b4b4b4b4;
      Scans;r5/01.jpg;Roll 5;b5b5b5b5b5b5b5b5;
      Scans;r6/01.jpg;Roll 6;b6b6b6b6b6b6b6b6;
      Scans;r7/01.jpg;Roll 7;b7b7b7b7b7b7b7b7;

      """
    expect publish_text("\u{feff}{first.replace("\n", "\r\n")}", in_site) == CommandResult {
      stdout: "10 picture pages, 0 redirects, 0 gone, 0 on hold, 0 questions to settle\n",
    }

    divided = """
      gallery,file,title,checksum,taken
      North,1.jpg,Rock,a1a1a1a1a1a1a1a1,2019-06-01 10:00:00
      South,2.jpg,Dawn,a2a2a2a2a2a2a2a2,2019-06-01 11:00:00
      North,tern.jpg,Tern,c1c1c1c1c1c1c1c1,2019-06-01 12:00:00
      Scans,01.jpg,Roll,c2c2c2c2c2c2c2c2,

      """
    questions = """
      question,about,candidate,evidence
      "c1c1c1c1c1c1c1c1","tern.jpg in North (line 4)","/ete-2019/gull/","same capture details and another name"
      "c2c2c2c2c2c2c2c2","01.jpg in Scans (line 5)","/scans/roll-1/","no capture details to compare and same name in the same gallery"
      "c2c2c2c2c2c2c2c2","01.jpg in Scans (line 5)","/scans/roll-2/","no capture details to compare and same name in the same gallery"
      "c2c2c2c2c2c2c2c2","01.jpg in Scans (line 5)","/scans/roll-3/","no capture details to compare and same name in the same gallery"
      "c2c2c2c2c2c2c2c2","01.jpg in Scans (line 5)","/scans/roll-4/","no capture details to compare and same name in the same gallery"
      "c2c2c2c2c2c2c2c2","01.jpg in Scans (line 5)","/scans/roll-5/","no capture details to compare and same name in the same gallery"
      c2c2c2c2c2c2c2c2,01.jpg in Scans (line 5),,2 more with no better evidence
      "/ete-2019/","vanished gallery","/north/","took 1 of its pictures"
      "/ete-2019/","vanished gallery","/south/","took 1 of its pictures"
      "/ete-2019/","vanished gallery","","settle the pictures first: 1 of its own still uncertain"

      """
    summary = "2 picture pages, 2 redirects, 0 gone, 10 on hold, 3 questions to settle\n"
    expect publish_text(divided, "--dry-run {in_site}")
      == CommandResult { exit_code: 1, stdout: questions + summary }
    expect publish_text(divided, in_site) == CommandResult { exit_code: 1, stdout: summary }

    expect run_command("settle /ete-2019/=gone c=new {in_site}")
      == refused(`several uncertain pictures' checksums start with "c"`)
    answers = "c1=new C2=/scans/roll-7 /scans/=likeliest /ete-2019=/south"
    expect run_command("settle {answers} {in_site}") == recorded("/scans/: 0 answered, 1 skipped\n")
    expect publish_text(divided, in_site) == CommandResult {
      stdout: """
        withdrawn: /ete-2019/gull/
        withdrawn: /scans/roll-1/
        withdrawn: /scans/roll-2/
        withdrawn: /scans/roll-3/
        withdrawn: /scans/roll-4/
        withdrawn: /scans/roll-5/
        withdrawn: /scans/roll-6/
        4 picture pages, 4 redirects, 7 gone, 0 on hold, 0 questions to settle

        """,
    }

    redirects = read_file("site/redirects.csv") else panic("it was written")
    expect redirects.lines().has("/ete-2019/,301,/south/")
    expect redirects.lines().has("/scans/roll-7/,301,/scans/roll/")
  })
}
