// Helpers for the tests that publish to a ledger in memory.
import ./ledger { Ledger, Publication }
import ./listing { Entry }
import ./samples
import ./saved_ledger
import ./tables

// Publishes each layout in turn.
pub fn ledger_after(layouts: [Text]) -> Ledger {
  var state = Ledger.empty()
  for layout in layouts { _ = state.publish(samples.layout(layout)) }
  state
}

// Returns each row's address, with spaces between them.
pub fn live_after(edit state: Ledger, rows: [Text]) -> Text {
  state.publish(samples.entries(rows)).pages.keys().join(" ")
}

// Returns the rows of the redirect table that start with `start`, with spaces between them.
pub fn rules_after(edit state: Ledger, entries: [Entry], start: Str = "") -> Text {
  rows = tables.redirects(state.publish(entries)).lines()
  rows[1..].filter(row => row.starts_with(start)).join(" ")
}

pub fn as_saved(state: Ledger) -> Text { saved_ledger.encode(state) }

// Returns the ledger as the next run would load it.
pub fn reloaded(state: Ledger) -> Ledger {
  loaded = saved_ledger.decode(as_saved(state))
  expect loaded.is_consistent()
  loaded
}

// Publishing the same listing again changes none of the tables.
pub fn check_rerun(take state: Ledger, entries: [Entry], first: Publication) {
  again = state.publish(entries)
  expect tables.addresses(again) == tables.addresses(first)
  expect tables.redirects(again) == tables.redirects(first)
  expect tables.uncertain(again) == tables.uncertain(first)
  expect again.question_count() == first.question_count()
}
