// The command line. README.md describes the commands and their exit codes.
import cli
import io
import printf
import system
import ./folder { LockedFolder }
import ./imports/import_file
import ./ledger { Ledger }
import ./listing
import ./settle
import ./sheet
import ./summaries
import ./tables

// Keeps old links to a photo portfolio working as its galleries change.
data Options {
  folder: cli.File?,  // where the ledger and the tables are kept (default: links)
  command: Command,
}

type Command =
  | init                                 // start the ledger of a new portfolio
  | publish(listing: cli.File, Publish)  // read the gallery listing, and write the tables
  // answer questions: CHECKSUM=ADDRESS, CHECKSUM=new, GALLERY=GALLERY, GALLERY=gone,
  // or all of a gallery's pictures at once: GALLERY=new, GALLERY=likeliest
  | settle(answers: Answers)
  | import(file: cli.File, Import)  // read an earlier site's addresses from a CSV

data Publish {
  dry_run: Bool,  // print the summary and the questions, and write nothing
}

data Import {
  dry_run: Bool,  // print the summary, and write nothing
}

type Answers = List<Text> where it.size > 0

Options is cli.Cli { folder as "-f --folder DIR", command as "COMMAND" }
Publish is cli.Cli { dry_run as "-n --dry-run" }
Import is cli.Cli { dry_run as "-n --dry-run" }

const exit_ready: u8 = 0
const exit_unsettled: u8 = 1
const exit_failed: u8 = 2

// A run takes one turn in the folder, so no other run comes between its loading and its saving.
claim before io.lock(_, _, _) { not io.lock called }

claim never uses files except [
  files.read,
  io.make_folders,
  folder.lock,
  LockedFolder.save_ledger,
  LockedFolder.save_tables,
]

// No command saves a ledger that has lost an address, or has given one to another photograph.
claim before LockedFolder.save_ledger(_, now) {
  (last LockedFolder.load_ledger returned was and now.remembers(was))
    or (last LockedFolder.has_ledger returned false
      and last LockedFolder.has_tables returned false
      and LockedFolder.load_ledger never called)
}

// No gallery's address is a photograph's.
claim before LockedFolder.save_ledger(_, now) {
  now.has_proper_addresses()
    and every used, _ in now.galleries { not now.addresses.owners.has(used) }
}

// A ledger that's older than its tables hands out no address, even in a dry run.
claim before Ledger.publish(was, _) {
  last LockedFolder.addresses_in_tables returned in_tables and has_all_of(was, in_tables)
}

// Nor does it take an import.
claim before import_file.record(was, _) {
  last LockedFolder.addresses_in_tables returned in_tables and has_all_of(was, in_tables)
}

spec fn has_all_of(ledger: Ledger, in_tables: [tables.Mention]) -> Bool {
  every mention in in_tables {
    ledger.addresses.owners.has(mention.address)
      or ledger.galleries.has(mention.address)
      or (mention.status is not :live and ledger.imports.addresses.has(mention.address))
  }
}

// No gallery takes an address that was imported for a picture.
claim before Ledger.publish(was, entries) { was.can_publish(entries) }

// An address is on record before it's handed out.
claim before LockedFolder.save_tables(_, publication) {
  last LockedFolder.save_ledger(_, saved) returned _ and saved.has_on_record(publication)
}

fn publish(links: Path, listing_file: Path, is_dry_run: Bool) -> u8 {
  claim if is_dry_run { io.save never called }

  folder.check_is_not_output(links, listing_file)
  entries = listing.parse(io.read_text(listing_file))
  locked = folder.lock(links)
  var ledger = locked.load_ledger()
  locked.check_is_up_to_date(ledger)
  ledger.check_has_room_for(entries)
  publication = ledger.publish(entries)
  if not is_dry_run {
    locked.save_ledger(ledger)
    locked.save_tables(publication)
  } else if publication.question_count() > 0 {
    for row in tables.uncertain(publication).lines() {
      Console.print(printf.replace_control_chars(row))
    }
  }

  Console.print(summaries.of_publication(publication))
  if publication.question_count() == 0 { exit_ready } else { exit_unsettled }
}

// Saves all of the answers or none.
fn settle_questions(links: Path, answers: [Text]) -> u8 {
  // A refused settle records nothing.
  claim before io.save(_, _) { settle.answer returned _ }

  locked = folder.lock(links)
  var ledger = locked.load_ledger()
  table = if settle.needs_table(answers) { locked.first_candidates() } else { none }
  answered = settle.answer(edit ledger, answers, table)
  locked.save_ledger(ledger)
  Console.print(summaries.of_answers(answered))
  exit_ready
}

fn import_addresses(links: Path, file: Path, is_dry_run: Bool) -> u8 {
  claim if is_dry_run { io.save never called }
  claim LockedFolder.save_tables never called

  // A refused import changes nothing.
  claim before io.save(_, _) { import_file.record returned _ }

  rows = import_file.parse(io.read_text(file))
  locked = folder.lock(links)
  var ledger = locked.load_ledger()
  locked.check_is_up_to_date(ledger)
  outcome = import_file.record(edit ledger, rows)
  if not is_dry_run { locked.save_ledger(ledger) }
  Console.print(summaries.of_import(outcome))
  exit_ready
}

fn run(options: Options) -> u8 {
  links: Path = options.folder?.path() else "links"
  match options.command {
    :init => {
      folder.start(links)
      exit_ready
    }
    :publish(listing_file, how) => publish(links, listing_file.path(), how.dry_run)
    :settle(answers) => settle_questions(links, answers)
    :import(file, how) => import_addresses(links, file.path(), how.dry_run)
  }
}

fn describe(problem: folder.Problem) -> Text {
  match problem {
    :no_ledger => "there's no ledger here. Name its folder with --folder, or start one with init"
    :already_started => "this folder already has a ledger"
    :ledger_lost => "this folder has tables but no ledger. Restore ledger.json from a backup, "
      + "or move the tables away to start afresh"
    :damaged(reason) => "ledger.json is damaged, so restore it from a backup: {reason}"
    :out_of_date(used) =>
      "the tables have {used}, which ledger.json lacks. Restore the newer ledger, "
        + "or move the tables away to go on with this one"
    :listing_is_output => "the listing is one of the files that publish writes"
  }
}

fn main() -> u8 {
  options = cli.read<Options>("portfolio-links") catch e { return cli.report(e) }
  run(options) catch failure {
    message: Text = match failure {
      sheet.Invalid(invalid) => {
        file = if options.command is :import(_, _) { "the import file" } else { "the listing" }
        "line {invalid.line} of {file}: {invalid.reason}"
      }
      folder.Problem(problem) => describe(problem)
      settle.Refused(refused) => refused.reason
      io.Error(error) => "{error}"
    }

    io.report(exit_failed, "portfolio-links: {system.unquoted_line(message)}")
  }
}
