// Answering questions, through the whole command.
import server/scenarios { CommandResult, read_file, run_command, write_file }
import ./scenes {
  address_header, asked_nothing_in, has_redirect, import_rows, lose, not_shown, publish_rows,
  read_ledger, recorded, refused, with_new_ledger, with_portfolio,
}

test "answers are saved together or not at all, and used by the next publication" with scenarios {
  with_portfolio(() => {
    expect run_command("publish edited").exit_code == 1
    expect run_command("settle f=new /sea/=/moon/")
      == refused(`"/moon/" is neither gone nor a live gallery's address`)
    expect run_command("publish edited").exit_code == 1
    expect run_command("settle f=/sea/dusk/")
      == CommandResult { stdout: "Recorded. Run publish again to update the tables.\n" }
    expect run_command("publish edited").exit_code == 0
    expect read_file("links/redirects.csv") == """
      from,status,to
      /sea/,301,/coast/
      /sea/dawn/,301,/coast/dawn/
      /sea/dusk/,301,/coast/night/

      """
  })
}

test "whole galleries are answered at once, with exceptions" with scenarios {
  with_new_ledger(() => {
    home = "Home,h.jpg,8,2021-01-01 12:00:00"
    expect publish_rows([
      "Smith,001.jpg,a,10:00:00",
      "Smith,002.jpg,b,10:05:00",
      "Scans,s1.jpg,c",
      "Scans,s2.jpg,d",
      "Scans,s3.jpg,e",
      "Sea,1.jpg as Rock,f,2020-07-01 08:00:00",
      "Sea,2.jpg as Gull,9,2020-07-01 09:00:00",
      home,
    ]).exit_code == 0

    rows: List<Text> = [
      "Jones,001.jpg,1,2024-05-04 14:00:00",
      "Jones,002.jpg,2,2024-05-04 14:05:00",
      "Scans,s1.jpg,3",
      "Scans,s2.jpg,4",
      "Scans,s3.jpg,5",
      "Sea,2.jpg as Rock,6,2020-07-01 08:00:00",
      "Sea,1.jpg as Gull,7,2020-07-01 09:00:00",
      home,
      "Home,s1.jpg,3",
    ]

    expect publish_rows(rows) == CommandResult {
      exit_code: 1,
      stdout: "1 picture page, 0 redirects, 0 gone, 10 on hold, 8 questions to settle\n",
    }

    saved = read_ledger()
    expect run_command("settle /jones/=new /smith/=likeliest") == asked_nothing_in("/smith/")
    expect read_ledger() == saved
    expect run_command("settle /home/=likeliest") == recorded("/home/: 1 answered\n")
    expect run_command("settle /scans=likeliest 5000=new") == recorded("/scans/: 3 answered\n")
    expect publish_rows(rows) == CommandResult {
      exit_code: 1,
      stdout: """
        withdrawn: /scans/s3/
        5 picture pages, 0 redirects, 1 gone, 6 on hold, 5 questions to settle

        """,
    }

    expect run_command("settle /sea/=new /jones/=new /sea/=likeliest")
      == recorded("/sea/: 2 answered\n/jones/: 2 answered\n/sea/: 2 answered\n")
    expect publish_rows(rows) == CommandResult {
      stdout: """
        withdrawn: /smith/001/
        withdrawn: /smith/002/
        9 picture pages, 0 redirects, 4 gone, 0 on hold, 0 questions to settle

        """,
    }

    expect read_file("links/addresses.csv") == """
      {address_header}
      /jones/001/,/jones/,Jones,001.jpg,,1000000000000000
      /jones/002/,/jones/,Jones,002.jpg,,2000000000000000
      /scans/s1/,/scans/,Scans,s1.jpg,,3000000000000000
      /scans/s2/,/scans/,Scans,s2.jpg,,4000000000000000
      /scans/s3-2/,/scans/,Scans,s3.jpg,,5000000000000000
      /sea/rock/,/sea/,Sea,2.jpg,Rock,6000000000000000
      /sea/gull/,/sea/,Sea,1.jpg,Gull,7000000000000000
      /home/h/,/home/,Home,h.jpg,,8000000000000000
      /home/s1/,/home/,Home,s1.jpg,,3000000000000000

      """
    expect run_command("settle /sea/=likeliest") == asked_nothing_in("/sea/")
  })
}

test "a gallery's questions outlast an import, a dry run and a refused listing" with scenarios {
  with_portfolio(() => {
    expect run_command("publish edited --dry-run").exit_code == 1
    expect run_command("settle /coast/=new") == asked_nothing_in("/coast/")
    expect run_command("publish edited").exit_code == 1
    expect import_rows("/old,/sea/dawn/").exit_code == 0
    expect publish_rows(["Sky,dusk,e"], "--dry-run").exit_code == 1
    expect publish_rows(["Sky,dusk,e", "Old,dawn,d"]).exit_code == 2
    expect run_command("settle /sky/=new") == asked_nothing_in("/sky/")
    expect run_command("settle /coast/=likeliest /sea/=gone") == recorded("/coast/: 1 answered\n")
    expect run_command("publish edited").exit_code == 0
    expect has_redirect("/sea/dusk/,301,/coast/night/") and has_redirect("/sea/,410,")
  })
}

test "a restored ledger doesn't answer with a candidate that the table hasn't first"
    with scenarios {
  with_new_ledger(() => {
    expect publish_rows(["Sea,1 as Rock,a", "Sea,2 as Gull,b"]).exit_code == 0
    expect publish_rows(["Sea,1 as Gull,c"]).exit_code == 1
    backup = read_ledger()
    expect publish_rows(["Sea,2 as Gull,c"]).exit_code == 1
    write_file("links/ledger.json", backup)
    expect run_command("settle /sea/=likeliest") == not_shown("/sea/")
    expect read_ledger() == backup

    expect run_command("publish listing.csv").exit_code == 1
    expect run_command("settle /sea/=likeliest") == recorded("/sea/: 1 answered\n")
    expect run_command("publish listing.csv").exit_code == 0
    expect read_file("links/redirects.csv") == "from,status,to\n/sea/rock/,410,\n"
  })
}

test "only the answers for a whole gallery need uncertain.csv" with scenarios {
  with_portfolio(() => {
    expect run_command("publish edited").exit_code == 1
    table = read_file("links/uncertain.csv") else panic("it was written")
    lose("uncertain.csv")
    if each(true, false) {
      write_file(
        "links/uncertain.csv",
        each(
          concat([""]),
          concat([table.lines()[0]]),
          concat([table, "\""]),
          concat([table, [0xff]]),
          concat([table, "e000000000000000,,/sea/dawn/,\n"]),
          concat([table.replace("/sea/dusk/", "/sea/noon/")]),
        ),
      )
    }

    saved = read_ledger()
    for reply in ["new", "likeliest"] {
      expect run_command("settle f=new /coast/={reply}") == not_shown("/coast/")
    }

    expect read_ledger() == saved
    expect run_command("settle f=new /sea/=gone") == recorded("")
  })
}

type Room = sea | sky

// An uncertain picture has the name of Rock, of Gull or of both.
type Stranger = c | d
type Namesake = rock | gull
type Strangers = List<(Room, Namesake, Stranger)> where it.size <= 3
type Listings = List<Strangers> where 1 <= it.size <= 3

// The first candidate that uncertain.csv has for each stranger, if it asks about it.
fn first_candidates(table: Str) -> List<Text?> {
  Stranger.all.map(stranger => {
    row = try table.lines().first_where(line => line.starts_with("\"{stranger}"))
    Text(row.split(',').list()[2])
  })
}

test "a gallery is answered only if the ledger and the table ask the same" (
  listings: Listings,
  ledger_from: u8,
  table_from: u8,
  is_new: Bool,
) with scenarios {
  with_new_ledger(() => {
    expect publish_rows(["Sea,rock,a", "Sea,gull,b"]).exit_code == 0
    var ledgers = List<Text>(), tables = List<Text>()
    for strangers in listings {
      rows = strangers.map(((room, name, stranger)) => "{room},{name},{stranger}")
      expect publish_rows(rows).exit_code <= 1
      ledgers.push(read_ledger())
      tables.push(read_file("links/uncertain.csv") else panic("it was written"))
    }

    restored = Int(ledger_from) % listings.size
    table = tables[Int(table_from) % listings.size]
    write_file("links/ledger.json", ledgers[restored])
    write_file("links/uncertain.csv", table)
    outcome = run_command("settle /sea/={if is_new { "new" } else { "likeliest" }}")
    if first_candidates(table) != first_candidates(tables[restored]) {
      expect outcome == not_shown("/sea/") and read_ledger() == ledgers[restored]
    } else if listings[restored].any(row => row.0 is :sea) {
      expect outcome.exit_code == 0
    } else {
      expect outcome == asked_nothing_in("/sea/")
    }
  })
}
