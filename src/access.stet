// Who is calling, and what their role lets them do.

import error
import json { Json }
import keys
import sql { Row }
import server/auth
import server/db { Tx }
import server/http { SignedIn, Staff }
import server/verbs

// In order of rank, since the library knows a role by its number.
pub type Role = clerk | officer | supervisor
pub Role is Json
pub Role is Row

// The admin hands out accounts, and has none. They're the library's `Staff`.
pub const admin_rank = Role.all.size
pub type Admin = Staff<Text>

data TokenOwner is Row { id: Int, role: Role }

// The admin's token is a setting. Every other is stored, as its hash.
pub fn sign_in(request: http.SignInRequest, admin_token: keys.Key) -> auth.SignIn<Text> {
  proof = auth.verify_key("ADMIN_TOKEN", request.bearer(), admin_token) catch e {
    return auth.key_unavailable(e)
  }

  if proof is not none {
    return auth.by_proof_lookup(proof, _ => :found("admin", admin_rank))
  }

  auth.by_hash(request.bearer(), hash => {
    owner = db.one<TokenOwner>("select id, role from account where token_hash = {hash}")
      else return :unknown
    :found("{owner.id}", Int(owner.role))
  })
}

pub type AccountId = distinct Int

// Someone who works in the office, and whose role has at least the rank `least`.
pub check Official<least> { pub id: AccountId }

pub type Clerk = Official<0>       // reads the records, and proposes changes
pub type Officer = Official<1>     // also approves and rejects
pub type Supervisor = Official<2>  // also sees the backlog, and adds villages

pub fn approving_roles() -> List<Role> { Role.all.filter(role => Int(role) >= Int(Role.officer)) }

pub Official<least> is verbs.Caller<Text> {
  checks = ["admin"] + Role.all.filter(role => Int(role) < least).map(role => role.name)

  fn admit(take by: SignedIn<Text>, _given: (), edit tx: Tx) -> Official<least> {
    // The admin can get a token for any account, so they take no part in the office's work.
    if by.role == admin_rank { fail error.forbidden("the admin only manages accounts") }

    // This is read again in the request's transaction, in case the token has just been revoked.
    id = by.id.to_int() else panic("sign_in names an account by its number")
    role = tx.one<Role>("select role from account where id = {id} and token_hash is not null")
      else fail error.new(401, "that token has been revoked")
    if Int(role) < least { fail error.forbidden("that takes a higher role") }
    Official { id: AccountId(id) }
  }
}
