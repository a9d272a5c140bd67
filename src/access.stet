// Who is calling, and what their role lets them do.

import json { Json }
import keys
import sql { Row }
import server/auth
import server/http { Staff }
import server/tables

// In order of rank, since the library knows a role by its number.
pub type Role = clerk | officer | supervisor
pub Role is Json
pub Role is Row

// The admin hands out accounts, and has none. They're the library's `Staff`.
pub const admin_rank = Role.all.size
pub type Admin = Staff<Text>

data TokenOwner is Row { id: Int, role: Role }

// The admin's token is a setting. Every other is stored, as its hash.
pub fn sign_in(request: http.SignInRequest, admin_token: keys.Key) -> auth.SignIn<Text> {
  proof = auth.verify_key("ADMIN_TOKEN", request.bearer(), admin_token) catch e {
    return auth.key_unavailable(e)
  }

  if proof is not none {
    return auth.by_proof_lookup(proof, _ => :found("admin", admin_rank))
  }

  auth.by_hash(request.bearer(), hash => {
    owner = Accounts.whole().find_by_token<TokenOwner>("token_hash", hash) else return :unknown
    :found("{owner.id}", Int(owner.role))
  })
}

pub type Accounts {}
Accounts is tables.Shared { name = "account" }

pub fn accounts_for_admin(_: Admin) -> sql.Writable<Accounts, sql.Everyone> { Accounts.rows() }
