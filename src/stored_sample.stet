// For the download and the evaluation, which each read a whole selection outside a transaction.
import error
import server/db
import server/row
import ./access { Teammate }
import ./sampling { Sample }

// Read this before the selected entries, since it says how many of them to expect.
pub fn load(caller: Teammate) -> Sample {
  row.required(db.one<Sample>("select * from {access.engagement(caller)}"))
}

// Fails unless `count` is how many entries were selected. Nobody could tell from a sheet, or from
// an evaluation's figures, that some were missing.
pub fn check_selected_count(sample: Sample, count: Int) {
  if count != sample.totals.selected_count {
    fail error.new(500, "the selected entries don't match the engagement's totals")
  }
}
