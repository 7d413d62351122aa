// Changes the database directly, as a later route with a bug might.
import sql
import server/db
import server/test_db
import ./requests { NewRecord }

// Returns why the database refused `change`, or none if it was saved.
pub fn refusal_of(change: sql.Statement) -> Text? {
  with db.Pool = db.new_pool(), db.Db = test_db.of_scene() {
    db.transaction(tx => tx.execute(change)) catch e { return "{e}" }
  }

  none
}

// Saves a record on farm 1 in 2026, with none of its route's checks.
pub fn insertion_as_sent(
  new: NewRecord,
  author: Int,
  bin_ids: [Int] = [],
  field_ids: [Int] = [],
) -> sql.Statement {
  entry = "\{\"kind\":\"{new.kind.name}\",{new.body[1..]}"
  """
    insert into record (farm_id, kind, year, at, bin_ids, field_ids, entry, entered_by)
    values (1, {new.kind}, 2026, now(), {bin_ids}::bigint[], {field_ids}::bigint[],
      {entry}::text::jsonb, {author})
    """
}
