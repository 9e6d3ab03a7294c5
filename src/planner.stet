// How Postgres should plan a ledger's statements, to keep rule 12 of NOTES.md.
import server/db { Tx }

// Call this before a transaction reads or writes an engagement's rows.
//
// Postgres's statistics may not know a new ledger for months. It then takes the ledger for a row or
// two, and thinks nothing of reading all of it to find one entry or one page. So have it plan for a
// typical ledger, whichever is named, and follow an index where it could scan or sort. A statement
// that has to do either then looks costly enough to compile, so that's off too. The migration
// expect_long_ledgers, in src/database.stet, says how long a typical ledger is.
//
// These end with the transaction, since a pooler doesn't keep a session's settings.
pub fn plan_for_any_ledger(edit tx: Tx) {
  _ = tx.raw_rows("""
    select set_config('plan_cache_mode', 'force_generic_plan', true),
      set_config('enable_seqscan', 'off', true), set_config('enable_bitmapscan', 'off', true),
      set_config('enable_sort', 'off', true), set_config('jit', 'off', true)
    """)
}
