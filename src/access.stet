// Who is calling, and what their role lets them do.

import error
import json { Json }
import keys
import sql { Row }
import server/auth
import server/db { Tx }
import server/http { SignedIn, Staff }
import server/verbs

// In order of rank, since the library knows a role by its number.
pub type Role = clerk | officer | supervisor
pub Role is Json
pub Role is Row

// Who sent a request. The token is the one that they sent, which may not be theirs for long.
pub type Bearer = admin | account(id: Int, token_hash: [u8; 32])

// The name that the log and the idempotency keys go by. It outlasts a token.
fn Bearer.label(self) -> Text {
  match self {
    :admin => "admin"
    :account(id, _) => "{id}"
  }
}

// The admin hands out accounts, and has none. They're the library's `Staff`.
pub const admin_rank = Role.all.size
pub type Admin = Staff<Bearer>

data TokenOwner is Row { id: Int, role: Role }

// The admin's token is a setting. Every other is stored, as its hash.
pub fn sign_in(request: http.SignInRequest, admin_token: keys.Key) -> auth.SignIn<Bearer> {
  proof = auth.verify_key("ADMIN_TOKEN", request.bearer(), admin_token) catch e {
    return auth.key_unavailable(e)
  }

  if proof is not none {
    return auth.by_proof_lookup_with_id(proof, _ => :found(Bearer.admin, admin_rank), Bearer.label)
  }

  auth.by_hash_with_id(request.bearer(), hash => {
    owner = db.one<TokenOwner>("select id, role from account where token_hash = {hash}")
      else return :unknown
    :found(Bearer.account(owner.id, hash), Int(owner.role))
  }, Bearer.label)
}

pub type AccountId = distinct Int

// Someone who works in the office, and whose role has at least the rank `least`.
pub check Official<least> { pub id: AccountId, pub role: Role }

pub type Clerk = Official<0>       // reads the records, and proposes changes
pub type Officer = Official<1>     // also approves and rejects
pub type Supervisor = Official<2>  // also runs the backlog, adds villages and brings files back

pub fn approving_roles() -> List<Role> { Role.all.filter(role => Int(role) >= Int(Role.officer)) }

// Whether they can approve a proposal that brings a file back, and so starts a pension again.
pub fn Role.can_restore(self) -> Bool { self == :supervisor }

pub Official<least> is verbs.Caller<Bearer> {
  checks = ["admin"] + Role.all.filter(role => Int(role) < least).map(role => role.name)

  fn admit(take by: SignedIn<Bearer>, _given: (), edit tx: Tx) -> Official<least> {
    // The admin can get a token for any account, so they take no part in the office's work.
    :account(id, token_hash) = by.id else fail error.forbidden("the admin only manages accounts")

    // This is read again in the request's transaction, in case the token has just been revoked or
    // replaced.
    role = tx.one<Role>("select role from account where id = {id} and token_hash = {token_hash}")
      else fail error.new(401, "that token has been revoked")
    if Int(role) < least { fail error.forbidden("that takes a higher role") }
    Official { id: AccountId(id), role }
  }
}

// The admin, or a supervisor, who needs an account's id to hand a proposal over.
pub check AccountReader {}

pub AccountReader is verbs.Caller<Bearer> {
  checks = Role.all.filter(role => role != :supervisor).map(role => role.name)

  fn admit(take by: SignedIn<Bearer>, given: (), edit tx: Tx) -> AccountReader {
    if by.id is not :admin { _ = Supervisor.admit(by, given, edit tx) }
    AccountReader {}
  }
}
