// The Idempotency-Keys that records were entered under. The server library answers for a key on its
// first day, and then forgets it. These are kept for good, to give the same answers after that.
import error
import sha256
import sql { Row }
import server/db { Tx }
import server/http { Body, Request }
import ./access { Member }

// A write's key, if it has one, and what's sent under it. As for the library, a repeat has the same
// method, target and body, to the byte.
pub type KeyedRequest { key_hash: List<u8>?, request_hash: List<u8> }

pub fn KeyedRequest.of(request: Request, body: Body) -> KeyedRequest {
  KeyedRequest {
    key_hash: request.header("idempotency-key").map(key => hash(key)),
    request_hash: hash(concat(["{request.method} {request.target()}\n", body.bytes])),
  }
}

fn hash(bytes: [u8]) -> List<u8> { copy sha256.sha256(bytes)[..] }

data Use is Row { request_hash: List<u8>, record_id: Int }

fn KeyedRequest.find_key(self, member: Member, edit tx: Tx) -> Use? {
  key_hash = try @key_hash
  tx.one<Use>(
    "select request_hash, record_id from {member.record_keys()} where key_hash = {key_hash}"
  )
}

// The record that this same request entered under its key, if any. Fails if a different one did.
pub fn KeyedRequest.earlier_record(self, member: Member, edit tx: Tx) -> Int? {
  kept = try @find_key(member, edit tx)
  if kept.request_hash != @request_hash { refuse_reuse() }
  kept.record_id
}

// For a farmer's or an adjuster's other writes, which fail if their key has entered a record.
pub fn KeyedRequest.require_unused_key(self, member: Member, edit tx: Tx) {
  if @find_key(member, edit tx) is not none { refuse_reuse() }
}

// This is the library's own refusal, whose header says that an earlier write was saved.
fn refuse_reuse() {
  http.add_response_header("x-key-conflict", "key_reused")
  fail error.conflict("this key was already used for a different request", code: "key_reused")
}

pub fn KeyedRequest.keep_key(self, member: Member, edit tx: Tx, record: Int) {
  key_hash = @key_hash else return
  tx.execute("""
    insert into {member.record_keys()} (key_hash, request_hash, record_id)
    values ({key_hash}, {@request_hash}, {record})
    """)
}
