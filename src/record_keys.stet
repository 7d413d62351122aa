// The Idempotency-Keys that records were entered under. The server library answers for a key on its
// first day, and then forgets it. These are kept for good, to give the same answers after that.
import error
import sha256
import sql { Row }
import server/db { Tx }
import server/http { Body, Request }
import ./access { Member }

// A write's key, if it has one, and what's sent under it. As for the library, a repeat has the same
// method, target and body, to the byte.
pub type Sent { key_hash: List<u8>?, request_hash: List<u8> }

pub fn Sent.of(request: Request, body: Body) -> Sent {
  Sent {
    key_hash: request.header("idempotency-key").map(key => hash(key)),
    request_hash: hash(concat(["{request.method} {request.target()}\n", body.bytes])),
  }
}

fn hash(bytes: [u8]) -> List<u8> { copy sha256.sha256(bytes)[..] }

data Use is Row { request_hash: List<u8>, record_id: Int }

// The record that this same request entered under its key, if any. Fails if a different one did.
pub fn Sent.earlier_record(self, member: Member, edit tx: Tx) -> Int? {
  key_hash = try @key_hash
  earlier = try tx.one<Use>(
    "select request_hash, record_id from {member.record_keys()} where key_hash = {key_hash}"
  )

  if earlier.request_hash != @request_hash {
    // This is the library's own refusal, whose header says that an earlier write was saved.
    http.add_response_header("x-key-conflict", "key_reused")
    fail error.conflict("this key was already used for a different request", code: "key_reused")
  }

  earlier.record_id
}

// For a farmer's or an adjuster's other writes, which fail if their key has entered a record.
pub fn Sent.check_key(self, member: Member, edit tx: Tx) { _ = @earlier_record(member, edit tx) }

pub fn Sent.keep_key(self, member: Member, edit tx: Tx, record: Int) {
  key_hash = @key_hash else return
  tx.execute("""
    insert into {member.record_keys()} (key_hash, request_hash, record_id)
    values ({key_hash}, {@request_hash}, {record})
    """)
}
