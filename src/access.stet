// Who is calling, and which rows they may reach. A statement takes each table from one of these
// functions, so a handler can't forget whose rows they are.

import keys
import sql
import server/auth
import server/http
import server/tables

// ## Callers

// In order of rank, since the library knows a role by its number.
pub type Role = resident | secretary

pub type Secretary = http.Staff<Text>

// The secretary's token is a setting.
pub fn sign_in(request: http.SignInRequest, secretary_token: keys.Key) -> auth.SignIn<Text> {
  proof = auth.verify_key("SECRETARY_TOKEN", request.bearer(), secretary_token) catch e {
    return auth.key_unavailable(e)
  }

  auth.by_proof_lookup(proof, _ => :found("secretary", Int(Role.secretary)))
}

// ## Tables
// Residents change households, so no row has one fixed owner.

pub type Table<T> = sql.Writable<T, sql.Everyone>

pub type Households {}
Households is tables.Shared { name = "household" }

pub fn households(_: Secretary) -> Table<Households> { Households.rows() }
