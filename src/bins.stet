// A farm's bins. Any place where grain is kept counts as one, such as a shed or a pile.
import error
import json { Json }
import sql { Row }
import unicode
import server/db { Page, Tx }
import server/http { Body, Created, Request }
import server/row
import server/row_ids { Id }
import server/verbs { Verbs }
import ./access { Bins, Member }
import ./farms { Paging }
import ./names { Name }
import ./record_keys { KeyedRequest }

const max_bins = 1000

pub fn add_routes(edit router: http.Router<Text>) {
  router.change("POST /farms/:farm/bins", add_bin)
  router.query("GET /farms/:farm/bins", list_bins)
}

data NewBin is Json { name: Name }
pub data Bin is Json, Row { id: Id<Bins>, name: Text }

// One bin under two spellings could have its grain counted twice, so names are compared loosely.
fn add_bin(member: Member, edit tx: Tx, request: Request, body: Body, new: NewBin) -> Created<Bin> {
  KeyedRequest.of(request, body).require_unused_key(member, edit tx)
  bins = member.editable_bins()
  if row.required(tx.one<Int>("select count(*) from {bins}")) >= max_bins {
    fail error.conflict("this farm has as many bins as it may", code: "over_quota")
  }

  Created(
    tx.execute_one<Bin>("""
      insert into {bins} (name, name_key) values ({new.name}, {unicode.name_key(new.name)})
      on conflict (farm_id, name_key) do nothing returning id, name
      """)
      else fail error.conflict("this farm already has a bin of that name", code: "name_taken")
  )
}

fn list_bins(member: Member, edit tx: Tx, paging: Paging) -> Page<Bin> {
  tx.page<Bin>(member.bins(), "id", paging.page())
}
