// Who is calling, and which rows they may reach. A statement takes each table from one of these
// functions, and the library adds the owner's condition, so a handler can't forget it.

import error
import json { Json }
import keys
import sql { Row }
import server/auth
import server/db { Tx }
import server/http { SignedIn, Staff }
import server/owned
import server/row_ids
import server/tables { Admits, OfAuthor, OfTenant }
import server/verbs
import ./entries { Kind }

// ## Accounts

// The insurer's admin is the only staff. The first migration adds their account.
pub const staff_rank = 1
const admin_id = 1

pub type Accounts {}

Accounts is tables.OfMember {
  name = "account"
  member_column = "id"
}

data TokenOwner is Row { id: Int }

// The admin's token is a setting. Every other is stored, as its hash.
pub fn sign_in(request: http.SignInRequest, admin_token: keys.Key) -> auth.SignIn<Text> {
  proof = auth.verify_key("ADMIN_TOKEN", request.bearer(), admin_token) catch e {
    return auth.key_unavailable(e)
  }

  if proof is not none {
    return auth.by_proof_lookup(proof, _ => :found("{admin_id}", staff_rank))
  }

  auth.by_hash(request.bearer(), hash => {
    owner = Accounts.whole().find_by_token<TokenOwner>("token_hash", hash) else return :unknown
    :found("{owner.id}", 0)
  })
}

// Every account but the admin's own.
pub fn accounts(admin: Staff<Text>) -> sql.Writable<Accounts, sql.Everyone> {
  Accounts.whole().for_staff(admin).where("id <> {admin_id}")
}

// ## Farms and their members

pub type Farm {}
pub Farm is auth.TenantKind { name = "farm" }

pub type Farms {}

Farms is tables.OfTenant {
  Tenant = Farm
  name = "farm"
  tenant_column = "id"
}

pub Farms is row_ids.Table {
  Key = Int
  fn column() -> row_ids.Column { Farms.whole().ids_in("id") }
}

// What someone does on one farm. The admin is a member of every farm.
pub type Role = admin | farmer | adjuster | reviewer
pub Role is Json, Row

pub type Members {}
pub data Membership is Row { role: Role }

Members is tables.OfTenant {
  Tenant = Farm
  name = "membership"
  tenant_column = "farm_id"
}

Members is tables.Admits {
  Row = Membership
  member_column = "account_id"
}

// Returns the new farm's row.
pub fn add_farm(_: Staff<Text>, edit tx: Tx, name: Str) -> sql.Rows<Farms> {
  farm = Farms.add_tenant(edit tx, "name = {name}")
  tx.execute(
    "insert into {Members.writable(farm)} (account_id, role) values ({admin_id}, {Role.admin})"
  )
  Farms.readable(farm)
}

pub fn farms_of(caller: SignedIn<Text>) -> sql.Rows<Farms> {
  Farms.readable_in(Members.tenants_of(caller.owner()))
}

// Someone who is assigned to the farm in the path. Anyone else gets 404.
pub check Member { farm: owned.TenantOf<Farm>, role: Role, account: auth.Owner }

pub data OnFarm { farm: Int }

pub Member is verbs.Caller<Text> {
  checks = ["member"]

  fn admit(take by: SignedIn<Text>, given: OnFarm, edit tx: Tx) -> Member {
    (farm, membership) = Members.admit_in(edit tx, by.owner(), "{given.farm}")
    Member { farm, role: membership.role, account: by.owner() }
  }
}

fn Member.require_role(self, allowed: [Role]) {
  if not allowed.has(@role) {
    fail error.forbidden("your role on this farm doesn't allow that")
  }
}

// Those who have been assigned, which leaves out the admin.
pub fn Member.members(self) -> sql.Rows<Members> {
  Members.readable(@farm).where("account_id <> {admin_id}")
}

// For the admin to change `account`'s membership.
pub fn Member.editable_members(self, account: Int) -> sql.Writable<Members> {
  @require_role([:admin])
  if account == admin_id { fail error.conflict("the admin stays on every farm") }
  Members.writable(@farm)
}

// ## Bins and fields

pub type Bins {}

Bins is tables.OfTenant {
  Tenant = Farm
  name = "bin"
  tenant_column = "farm_id"
}

pub Bins is row_ids.Table {
  Key = Int
  fn column() -> row_ids.Column { Bins.whole().ids_in("id") }
}

pub fn Member.bins(self) -> sql.Rows<Bins> { Bins.readable(@farm) }

pub fn Member.editable_bins(self) -> sql.Writable<Bins> {
  @require_role([:admin, :farmer, :adjuster])
  Bins.writable(@farm)
}

pub type Fields {}

// Records are checked against a field's year and crop when they're entered, so those can't change.
Fields is tables.OfTenant {
  Tenant = Farm
  name = "field"
  tenant_column = "farm_id"
  fixed = ["year", "crop"]
}

pub Fields is row_ids.Table {
  Key = Int
  fn column() -> row_ids.Column { Fields.whole().ids_in("id") }
}

pub fn Member.fields(self) -> sql.Rows<Fields> { Fields.readable(@farm) }

pub fn Member.editable_fields(self) -> sql.Writable<Fields> {
  @require_role([:admin])
  Fields.writable(@farm)
}

// ## Records

pub type Records {}

// A record can be voided, but nothing else about it can change.
Records is tables.OfAuthor {
  Tenant = Farm
  name = "record"
  tenant_column = "farm_id"
  author_column = "entered_by"
  may_cross = ["voided_by"]
  fixed = ["kind", "year", "at", "bin_ids", "field_ids", "receipt_key", "entry", "entered_at"]
}

pub fn Member.records(self) -> sql.Rows<Records> { Records.readable(@farm) }

// A record is entered, and voided, by the role that knows about it.
pub fn Member.require_role_for(self, kind: Kind) {
  claim succeeds
    == (@role
      == if kind is :measurement | :carryover | :crop_failure | :division {
        :adjuster
      } else {
        :farmer
      })

  @require_role([if kind.is_adjusters { :adjuster } else { :farmer }])
}

// For entering a record of this kind.
pub fn Member.own_records(self, kind: Kind) -> sql.Writable<Records> {
  @require_role_for(kind)
  tables.any_owner_references<Records>()  // `voided_by` is only ever the caller's own account.
  Records.mine(@farm, @account)
}

// The statement that voids a record of this kind, whoever entered it.
pub fn Member.void_record(self, id: Int, kind: Kind, reason: Str) -> sql.Statement {
  @require_role_for(kind)
  """
    update {Records.by_anyone(@farm)}
    set voided_by = {@account.id}::text::bigint, voided_at = now(), void_reason = {reason}
    where id = {id} and kind = {kind} and voided_at is null
    """
}

pub type RecordKeys {}

// A key is its sender's, whichever farm they use it on.
RecordKeys is tables.OfMember {
  name = "record_key"
  member_column = "account_id"
}

pub fn Member.record_keys(self) -> sql.Writable<RecordKeys> { RecordKeys.writable(@account) }
