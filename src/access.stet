// Who is calling, and which rows they may reach. A statement can only take a table from one of
// these functions, so a handler can't forget a rule.

import sql
import server/auth
import server/http { MaybeStaff, Staff }
import server/members_sql
import server/tables
import ./database { accounts }

pub const admin_role = 1

pub fn sign_in(request: http.SignInRequest) -> auth.SignIn<Text> {
  members_sql.identify_caller(request, accounts)
}

// Anyone who has logged in. If their `staff` is set they're the admin, who owns every model and
// manages every site.
pub type Person = MaybeStaff<Text>

// Names are no secret among those who have logged in.
pub fn users() -> sql.Rows<members_sql.MemberName> { members_sql.member_names() }

// ## Models
// Everyone sees every model.

pub type Models {}
Models is tables.Shared { name = "model" }

pub type ModelOwners {}
ModelOwners is tables.Shared { name = "model_owner" }

pub fn models() -> sql.Rows<Models> { Models.rows().read_only() }

pub fn owners() -> sql.Rows<ModelOwners> { ModelOwners.rows().read_only() }

pub fn models_for_admin(_: Staff<Text>) -> sql.Writable<Models, sql.Everyone> { Models.rows() }

pub fn owners_for_admin(_: Staff<Text>) -> sql.Writable<ModelOwners, sql.Everyone> {
  ModelOwners.rows()
}

// ## Sites
// To anyone who doesn't manage a site, it doesn't exist.

pub type Sites {}
Sites is tables.Shared { name = "site" }

pub type SiteOperators {}
SiteOperators is tables.Shared { name = "site_operator" }

// The one rule for who manages what. All that a person sees of a site goes through it.
pub fn managed_sites(person: Person) -> sql.Rows<Sites> {
  sites = Sites.rows().read_only()
  if person.staff is not none { return sites }
  own = SiteOperators.rows().where("member_id = {person.caller.id}")
  sites.where("name in (select site_operator.site from {own})")
}

pub fn visible_operators(person: Person) -> sql.Rows<SiteOperators> {
  SiteOperators.rows().read_only().where("site in (select site.name from {managed_sites(person)})")
}

pub fn sites_for_admin(_: Staff<Text>) -> sql.Writable<Sites, sql.Everyone> { Sites.rows() }

pub fn operators_for_admin(_: Staff<Text>) -> sql.Writable<SiteOperators, sql.Everyone> {
  SiteOperators.rows()
}
