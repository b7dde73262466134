// Bringing in an earlier site, through the whole command.
import server/scenarios { CommandResult, read_file }
import ./scenes {
  folder_contents, folder_files, import_rows, publish_rows, refused, with_new_ledger,
  with_portfolio, write_ledger,
}

test "an earlier site's links are brought in, mended and kept working" with scenarios {
  with_new_ledger(() => {
    write_ledger(`"photos":[],"pictures":{}`, "", "")
    expect import_rows(
      "https://example.com/Photos/42.html,a /sea/dawn,a /sea/gull/,c "
        + "/albums/%C3%A9t%C3%A9.html,/sea/ /?p=7,gone /first-light/,b "
        + "/Photos/43.html,c1 /Photos/42.html,a"
    )
      == CommandResult {
        stdout: """
          waiting: /Photos/42.html
          waiting: /sea/dawn
          waiting: /sea/gull/
          waiting: /albums/été.html
          waiting: /first-light/
          waiting: /Photos/43.html
          7 imported, 0 unchanged

          """,
      }

    expect publish_rows([
      "Sea,a.jpg as Rock,a,10:00:00",
      "Sea,b.jpg as Dawn,b,11:00:00",
      "Sea,c.jpg as Gull,c,12:00:00",
    ])
      == CommandResult {
        stdout: "3 picture pages, 4 redirects, 2 gone, 0 on hold, 0 questions to settle\n",
      }

    expect read_file("links/redirects.csv") == """
      from,status,to
      /?p=7,410,
      /Photos/42.html,301,/sea/rock/
      /Photos/43.html,410,
      /albums/été.html,301,/sea/
      /first-light/,301,/sea/dawn-2/
      /sea/dawn,301,/sea/rock/

      """
    rock = "Coast,a.jpg as Rock,a,10:00:00"
    gull = "Coast,c.jpg as Gull,c,12:00:00"
    expect publish_rows([rock, gull]) == CommandResult {
      stdout: """
        withdrawn: /sea/dawn-2/
        2 picture pages, 6 redirects, 4 gone, 0 on hold, 0 questions to settle

        """,
    }

    expect import_rows("/Photos/44.html,a /coast/gull,/sea/rock/") == refused(
      "line 3 of the import file: /coast/gull is already used or imported for something else"
    )
    expect import_rows(
      "/Photos/44.html,/sea/rock/ /Photos/43.html,c /Photos/42.html,/coast/rock/ "
        + "/Photos/45.html,d /albums/cliffs.html,/cliffs/"
    )
      == CommandResult {
        stdout: "waiting: /Photos/45.html\nwaiting: /albums/cliffs.html\n4 imported, 1 unchanged\n",
      }

    mist = "First Light,e.jpg as Mist,e,2020-01-01 08:00:00"
    expect publish_rows([rock, gull, mist], each("", "--dry-run")) == refused(
      `line 4 of the listing: the gallery "First Light" would be at /first-light/, `
        + "which was imported for a picture"
    )
    expect publish_rows([gull, "Cliffs,stone.jpg as Rock,d,10:00:00"]) == CommandResult {
      exit_code: 1,
      stdout: "1 picture page, 4 redirects, 3 gone, 7 on hold, 1 question to settle\n",
    }
  })
}

test "an import changes only the ledger, and nothing if it's refused or a dry run" with scenarios {
  with_portfolio(() => {
    before = folder_contents()
    rows = "/one,/sea/dawn/ /two,/sky/"
    expect import_rows("{rows} {each("/,gone", "/x,dawn", "/one/,gone", "/sea,gone")}").exit_code
      == 2
    printed = CommandResult { stdout: "waiting: /two\n2 imported, 0 unchanged\n" }
    expect import_rows(rows, "--dry-run") == printed
    expect folder_contents() == before
    expect import_rows(rows) == printed
    expect folder_files.filter(name => not before.has(read_file("links/{name}"))) == ["ledger.json"]
  })
}
