// The routes that report an engagement's entries and its selection, in the order they were placed.
import json { Json }
import sql { Row }
import server/db { Page, Tx }
import server/http
import server/members_sql
import server/owned
import server/verbs { Verbs }
import ./access { Entries, Teammate }
import ./sampling { Placement }

pub fn add_routes(edit router: http.Router<Text>) {
  router.query("GET /engagements/:engagement/entries", list_entries)
  router.query("GET /engagements/:engagement/selection", list_selection)
}

data Entry is Json, Row {
  reference: Text,
  description: Text,
  place: Placement,
  added_by: Text,
  added_at: Moment,
}

// Gives each entry the name of whoever added it, in place of their id.
fn with_names(entries: sql.Rows<Entries>) -> sql.Rows<Entry> {
  """
    select reference, description, position, cents_before, amount_cents, selected, points,
      first_point, last_point, auditor.name as added_by, added_at
    from {entries} entry
    join {members_sql.member_names()} auditor on auditor.id = entry.added_by
    """
}

fn selection(caller: Teammate) -> sql.Rows<Entry> {
  with_names(access.entries(caller).where("selected"))
}

type Paging = owned.Wanted<1_000>

fn list_entries(caller: Teammate, edit tx: Tx, paging: Paging) -> Page<Entry> {
  tx.page<Entry>(with_names(access.entries(caller)), "position", paging.page())
}

fn list_selection(caller: Teammate, edit tx: Tx, paging: Paging) -> Page<Entry> {
  tx.page<Entry>(selection(caller), "position", paging.page())
}
