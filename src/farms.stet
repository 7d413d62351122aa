// The admin registers farms, and assigns farmers, adjusters and reviewers to each.
import error
import json { Json }
import sql { Row }
import server/db { Page, Tx }
import server/http { Created, SignedIn, Staff }
import server/owned
import server/row
import server/row_ids { Id }
import server/verbs { Verbs }
import ./access { Farms, Member, Role }
import ./names { Name }

pub fn add_routes(edit router: http.Router<Text>) {
  router.change("POST /farms", add_farm)
  router.read("GET /farms", list_farms)
  router.query("GET /farms/:farm/members", list_members)
  router.change("PUT /farms/:farm/members/:account", assign)
  router.change("DELETE /farms/:farm/members/:account", unassign)
}

// Reads a list's `after` and `limit` from the query string.
pub type Paging = owned.Wanted<100>

data NewFarm is Json { name: Name }
data Farm is Json, Row { id: Id<Farms>, name: Text }

fn add_farm(admin: Staff<Text>, edit tx: Tx, new: NewFarm) -> Created<Farm> {
  farm = access.add_farm(admin, edit tx, new.name)
  Created(row.required(tx.one<Farm>("select id, name from {farm}")))
}

fn list_farms(caller: SignedIn<Text>, paging: Paging) -> Page<Farm> {
  db.page<Farm>(access.farms_of(caller), "id", paging.page())
}

data Assignment is Json, Row { account_id: Int, role: Role }

fn list_members(member: Member, edit tx: Tx, paging: Paging) -> Page<Assignment> {
  tx.page<Assignment>(member.members(), "account_id", paging.page())
}

data NewRole is Json { role: Role }

fn assign(member: Member, edit tx: Tx, account: Int, new: NewRole) {
  members = member.editable_members(account)
  error.check(new.role != :admin, "the role must be farmer, adjuster or reviewer")
  tx.execute("""
    insert into {members} (account_id, role) values ({account}, {new.role})
    on conflict (farm_id, account_id) do update set role = excluded.role
    """)
}

fn unassign(member: Member, edit tx: Tx, account: Int) {
  tx.must_change("delete from {member.editable_members(account)} where account_id = {account}")
}
