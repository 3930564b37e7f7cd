// Who is calling, and which rows they may reach. A statement takes each table from one of these
// functions, so a handler can't forget whose rows they are.

import error
import keys
import sql { Row, Rows }
import server/auth
import server/db { Tx }
import server/http
import server/tables
import server/verbs
import ./circumstances { Circumstance }
import ./lists { Place }

// ## Callers

// In order of rank, since the library knows a role by its number.
pub type Role = resident | secretary

pub type Secretary = http.Staff<Text>

data TokenOwner is Row { id: Int }

// The secretary's token is a setting. A resident's is stored, as its hash.
pub fn sign_in(request: http.SignInRequest, secretary_token: keys.Key) -> auth.SignIn<Text> {
  proof = auth.verify_key("SECRETARY_TOKEN", request.bearer(), secretary_token) catch e {
    return auth.key_unavailable(e)
  }

  if proof is not none {
    return auth.by_proof_lookup(proof, _ => :found("secretary", Int(Role.secretary)))
  }

  auth.by_hash(request.bearer(), hash => {
    owner = Residents.whole().find_by_token<TokenOwner>("token_hash", hash) else return :unknown
    :found("{owner.id}", Int(Role.resident))
  })
}

pub data Member is Row { resident_id: Int, household_id: Int }
pub type Person = secretary | resident(Member)

// The secretary, or a resident who is in a household now.
pub check Caller { pub person: Person }

pub Caller is verbs.Caller<Text> {
  checks = ["current resident or secretary"]

  fn admit(take by: http.MaybeStaff<Text>, _given: (), edit tx: Tx) -> Caller {
    if by.staff is not none { return Caller { person: :secretary } }
    id = by.caller.id.to_int() else panic("sign_in gives each resident a number")
    member = tx.one<Member>("""
      select resident_id, household_id from {Stays.rows()}
      where resident_id = {id} and ends_before is null
      """)
      else fail error.forbidden("you've left the block")
    Caller { person: :resident(member) }
  }
}

pub fn as_caller(_: Secretary) -> Caller { Caller { person: :secretary } }

// ## Tables
// Residents change households, so no row has one fixed owner.

pub type Table<T> = sql.Writable<T, sql.Everyone>

pub type Households {}
Households is tables.Shared { name = "household" }

pub type Residents {}
Residents is tables.Shared { name = "resident" }

pub type Stays {}
Stays is tables.Shared { name = "stay" }

pub type Circumstances {}

Circumstances is tables.Shared {
  name = "circumstance"
  fixed = ["resident_id", "kind", "level", "detail", "starts_on", "ends_before", "recorded_at"]
}

pub type KeptPeriods {}
KeptPeriods is tables.Shared { name = "kept_period" }

// Each row is one resident's wait, and not a whole application.
pub type Waits {}

Waits is tables.Shared {
  name = "application"
  fixed = ["resident_id", "kind", "made_on", "applied_on", "shares_id", "recorded_at"]
}

pub type Spaces {}
Spaces is tables.Shared { name = "space" }

pub type Vacancies {}
Vacancies is tables.Shared { name = "vacancy" }

pub type Offers {}
Offers is tables.Shared { name = "offer" }

pub type KeptDeadlines {}
KeptDeadlines is tables.Shared { name = "kept_deadline" }

pub type Entries {}
Entries is tables.Shared { name = "offer_entry" }

pub type Refusals {}
Refusals is tables.Shared { name = "refusal" }

pub type Findings {}
Findings is tables.Shared { name = "passed_over" }

// ## What the secretary may change

pub fn households(_: Secretary) -> Table<Households> { Households.rows() }
pub fn residents(_: Secretary) -> Table<Residents> { Residents.rows() }
pub fn stays(_: Secretary) -> Table<Stays> { Stays.rows() }
pub fn circumstances(_: Secretary) -> Table<Circumstances> { Circumstances.rows() }
pub fn kept_periods(_: Secretary) -> Table<KeptPeriods> { KeptPeriods.rows() }
pub fn all_waits(_: Secretary) -> Table<Waits> { Waits.rows() }
pub fn spaces(_: Secretary) -> Table<Spaces> { Spaces.rows() }
pub fn vacancies(_: Secretary) -> Table<Vacancies> { Vacancies.rows() }
pub fn findings(_: Secretary) -> Table<Findings> { Findings.rows() }

// ## What every caller may see

pub fn visible_spaces(_: Caller) -> Rows<Spaces> { Spaces.rows().read_only() }
pub fn visible_vacancies(_: Caller) -> Rows<Vacancies> { Vacancies.rows().read_only() }
pub fn visible_offers(_: Caller) -> Rows<Offers> { Offers.rows().read_only() }

pub fn visible_places(_: Caller, offer_id: Int) -> Rows<Place> {
  """
    select place, household_id, points, applied_on, application_id, bar is null as is_eligible
    from {Entries.rows()} where offer_id = {offer_id}
    """
}

// ## What is private
// The secretary sees every row, and a resident those of their own household.

pub fn visible_households(caller: Caller) -> Rows<Households> {
  :resident(me) = caller.person else return Households.rows().read_only()
  Households.rows().where("id = {me.household_id}").read_only()
}

pub fn visible_residents(caller: Caller) -> Rows<Residents> {
  Residents.rows().where("id in (select stay.resident_id from {visible_stays(caller)})").read_only()
}

pub fn visible_stays(caller: Caller) -> Rows<Stays> {
  :resident(me) = caller.person else return Stays.rows().read_only()
  Stays.rows().where("household_id = {me.household_id}").read_only()
}

data Home is Row { offer_id: Int, household_id: Int }

// The household that a resident was in when each offer was made. What was saved of it then stays
// theirs to see if they move on, and isn't shown to those who join it later.
fn homes_at_offers(me: Member) -> Rows<Home> {
  """
    select distinct on (offer.id) offer.id as offer_id, stay.household_id
    from {Offers.rows()}, {Stays.rows()}
    where stay.resident_id = {me.resident_id}
      and coalesce(offer.id > stay.after_offer_id, offer.made_on >= stay.starts_on)
    order by offer.id, stay.id desc
    """
}

pub fn visible_entries(caller: Caller) -> Rows<Entries> {
  :resident(me) = caller.person else return Entries.rows().read_only()
  own = Entries.rows().where(
    "(offer_id, household_id) in (select home.offer_id, home.household_id from {homes_at_offers(me)} home)"
  )
  own.read_only()
}

pub fn visible_findings(caller: Caller) -> Rows<Findings> {
  :resident(me) = caller.person else return Findings.rows().read_only()
  own = Findings.rows().where(
    "(offer_id, household_id) in (select home.offer_id, home.household_id from {homes_at_offers(me)} home)"
  )
  own.read_only()
}

// These have medical evidence in them, so even the rest of the household doesn't see them. A voided
// record may have been misfiled, so only the secretary sees its text.
pub fn visible_circumstances(caller: Caller) -> Rows<Circumstance> {
  :resident(me) = caller.person else return "select * from {Circumstances.rows()}"
  """
    select id, resident_id, kind, level, starts_on, ends_before, replaces, recorded_at, voided_at,
      case when voided_at is null then detail end as detail
    from {Circumstances.rows()} where resident_id = {me.resident_id}
    """
}

// ## What a resident may change too

pub fn waits(caller: Caller) -> Table<Waits> {
  Waits.rows().where(
    "resident_id in (select stay.resident_id from {visible_stays(caller)} where stay.ends_before is null)"
  )
}

pub fn own_offers(caller: Caller) -> Table<Offers> {
  :resident(me) = caller.person else return Offers.rows()
  Offers.rows().where("household_id = {me.household_id}")
}

// ## The whole block
// Filling a vacancy takes everyone's rows, whoever asked. package.stet says which modules may.

pub check Block {}

pub fn whole_block() -> Block { Block {} }

pub fn Block.stays(self) -> Rows<Stays> { Stays.rows().read_only() }
pub fn Block.circumstances(self) -> Rows<Circumstances> { Circumstances.rows().read_only() }
pub fn Block.kept_periods(self) -> Rows<KeptPeriods> { KeptPeriods.rows().read_only() }
pub fn Block.waits(self) -> Rows<Waits> { Waits.rows().read_only() }
pub fn Block.spaces(self) -> Table<Spaces> { Spaces.rows() }
pub fn Block.vacancies(self) -> Table<Vacancies> { Vacancies.rows() }
pub fn Block.offers(self) -> Table<Offers> { Offers.rows() }
pub fn Block.kept_deadlines(self) -> Table<KeptDeadlines> { KeptDeadlines.rows() }
pub fn Block.entries(self) -> Table<Entries> { Entries.rows() }
pub fn Block.refusals(self) -> Table<Refusals> { Refusals.rows() }
