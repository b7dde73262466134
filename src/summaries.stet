// What each command prints when it has done its work.
import ./imports/import_file
import ./ledger { Publication }
import ./settle

// Names each withdrawal, so that one that's a mistake is noticed before the site changes.
pub fn of_publication(publication: Publication) -> Text {
  withdrawals =
    publication.newly_withdrawn.map(photo => "withdrawn: {publication.photo_addresses[photo]}\n")
  rules = publication.rules()
  counts: List<Text> = [
    publication.pages.size.with_noun("picture page", "picture pages"),
    rules.count(((_, rule)) => rule is :moved(_)).with_noun("redirect", "redirects"),
    "{rules.count(((_, rule)) => rule is :gone)} gone",
    "{rules.count(((_, rule)) => rule is :on_hold)} on hold",
    publication.question_count().with_noun("question to settle", "questions to settle"),
  ]

  withdrawals.join("") + counts.join(", ")
}

// Names each waiting address, so that a mistyped target is noticed.
pub fn of_import(outcome: import_file.Outcome) -> Text {
  outcome.waiting.map(used => "waiting: {used}\n").join("")
    + "{outcome.imported} imported, {outcome.unchanged} unchanged"
}

pub fn of_answers(answered: [settle.Answered]) -> Text {
  lines = answered.map(batch => {
    skipped = if batch.skipped > 0 { ", {batch.skipped} skipped" } else { "" }
    "{batch.gallery}: {batch.count} answered{skipped}\n"
  })

  lines.join("") + "Recorded. Run publish again to update the tables."
}
