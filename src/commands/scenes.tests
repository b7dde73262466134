// Helpers for the tests in this folder, which run the real main on a simulated machine.
import server/scenarios { CommandResult, main_host, read_file, run_command, write_file }
import ../main { with_empty_disk }
import ../samples

pub fn with_new_ledger(scene: fn()) {
  with_empty_disk(() => {
    expect run_command("init") == CommandResult {}
    scene()
  })
}

// Runs a scene after one publication, with more listings to choose from.
pub fn with_portfolio(scene: fn()) {
  with_new_ledger(() => {
    write_file("first", samples.listing_text(["Sea,dawn,a,06:00:00", "Sea,dusk,b,21:00:00"]))
    write_file("renamed", samples.listing_text(["Coast,dawn,a", "Coast,noon,c,12:00:00"]))
    write_file("rival", samples.listing_text(["Coast,noon,d,12:30:00"]))
    write_file("divided", samples.listing_text(["Early,dawn,a", "Late,dusk,b"]))
    write_file("edited", samples.listing_text(["Coast,dawn,a", "Coast,night,f,21:00:00"]))
    write_file("links.csv", samples.import_text("/coast/noon,/sea/dusk/ /?p=7,gone"))
    expect run_command("publish first").exit_code == 0
    scene()
  })
}

pub fn publish_text(text: Str, options: Str = "") -> CommandResult {
  write_file("listing.csv", text)
  run_command("publish listing.csv {options}")
}

pub fn publish_rows(rows: [Text], options: Str = "") -> CommandResult {
  publish_text(samples.listing_text(rows), options)
}

pub fn publish_layout(layout: Str, options: Str = "") -> CommandResult {
  publish_rows(samples.layout_rows(layout), options)
}

pub fn import_rows(rows: Str, options: Str = "") -> CommandResult {
  write_file("old.csv", samples.import_text(rows))
  run_command("import old.csv {options}")
}

pub const folder_files: List<Text> = [
  "ledger.json", "addresses.csv", "redirects.csv", "uncertain.csv",
]

pub fn folder_contents() -> List<Text?> { folder_files.map(name => read_file("links/{name}")) }

pub fn read_ledger() -> Text {
  read_file("links/ledger.json") else panic("there's no ledger")
}

// The parts of a ledger as earlier versions wrote them.
pub fn write_ledger(catalog: Str, owners: Str, galleries: Str, answers: Str = "") {
  write_file(
    "links/ledger.json",
    "\{\"catalog\":\{{catalog}},\"addresses\":\{\"owners\":\{{owners}}},"
      + "\"galleries\":\{{galleries}},\"answers\":\{{answers}}}",
  )
}

pub fn lose(name: Str) {
  main_host().edit_disk(disk => { _ = disk.files.swap_remove("links/{name}") })
}

pub fn has_redirect(row: Str) -> Bool {
  read_file("links/redirects.csv")?.contains("\n{row}\n") == true
}

pub const address_header = "address,gallery_address,gallery,file,title,checksum"

pub fn refused(message: Str) -> CommandResult {
  CommandResult { exit_code: 2, stderr: "portfolio-links: {message}\n" }
}

pub fn out_of_date(address: Str) -> CommandResult {
  refused(
    "the tables have {address}, which ledger.json lacks. Restore the newer ledger, "
      + "or move the tables away to go on with this one"
  )
}

pub fn recorded(lines: Str) -> CommandResult {
  CommandResult { stdout: "{lines}Recorded. Run publish again to update the tables.\n" }
}

pub fn asked_nothing_in(gallery: Str) -> CommandResult {
  refused("the last publish asked about no picture in {gallery}")
}

pub fn not_shown(gallery: Str) -> CommandResult {
  refused(
    "uncertain.csv doesn't show the ledger's last questions, "
      + "so run publish again before you answer for all of {gallery}"
  )
}

pub fn too_early() -> CommandResult {
  refused(
    "this ledger is from an earlier version, "
      + "so run publish again before you answer for all of /sea/"
  )
}
