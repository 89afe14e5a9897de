// Who is calling, and which rows they may reach. A statement can only take a table from one of
// these functions, so a handler can't forget a rule.

import error
import sql
import server/api_keys_sql
import server/auth
import server/db { Tx }
import server/http { MaybeStaff, SignedIn, Staff }
import server/members_sql
import server/tables
import server/verbs
import ./database { accounts }
import ./names { Name }
import ./stored { ChangedStep }

pub const admin_role = 1

// A bearer token is either an agent's key or a person's session.
pub fn sign_in(request: http.SignInRequest) -> auth.SignIn<Text> {
  by_key = api_keys_sql.by_api_key(request.bearer(), members_sql.account_of)
  if by_key is :unknown { members_sql.identify_caller(request, accounts) } else { by_key }
}

// Anyone who has logged in. If their `staff` is set they're the admin, who owns every model and
// manages every site.
pub type Person = MaybeStaff<Text>

// Names are no secret among those who have logged in.
pub fn users() -> sql.Rows<members_sql.MemberName> { members_sql.member_names() }

// ## Models
// Everyone sees every model and its base table.

pub type Models {}
Models is tables.Shared { name = "model" }

pub type ModelOwners {}
ModelOwners is tables.Shared { name = "model_owner" }

pub fn models() -> sql.Rows<Models> { Models.rows().read_only() }

pub fn owners() -> sql.Rows<ModelOwners> { ModelOwners.rows().read_only() }

pub fn models_for_admin(_: Staff<Text>) -> sql.Writable<Models, sql.Everyone> { Models.rows() }

pub fn owners_for_admin(_: Staff<Text>) -> sql.Writable<ModelOwners, sql.Everyone> {
  ModelOwners.rows()
}

pub type BaseTables {}
BaseTables is tables.Shared { name = "base_table" }

pub type BaseSteps {}
BaseSteps is tables.Shared { name = "base_step" }

pub fn base_tables() -> sql.Rows<BaseTables> { BaseTables.rows().read_only() }

pub fn base_steps() -> sql.Rows<BaseSteps> { BaseSteps.rows().read_only() }

// Someone who owns the model in the path.
pub check Owner { pub readonly person: Person, pub readonly model: Name }

pub data OfModel { model: Name }

pub Owner is verbs.Caller<Text> {
  checks = ["owns the model"]
  fn admit(take by: Person, given: OfModel, edit tx: Tx) -> Owner {
    model = error.found(tx.one<Name>("select name from {models()} where name = {given.model}"))
    is_owner = by.staff is not none
      or tx.one<Int>(
        "select 1 from {owners()} where model = {model} and member_id = {by.caller.id}"
      ) is not none
    if not is_owner { fail error.forbidden("Only the model's owners may do that.") }
    Owner { person: by, model }
  }
}

// ## Sites
// To anyone who doesn't manage a site, it doesn't exist.

pub type Sites {}
Sites is tables.Shared { name = "site" }

pub type SiteOperators {}
SiteOperators is tables.Shared { name = "site_operator" }

// The one rule for who manages what. All that a person sees of a site goes through it.
pub fn managed_sites(person: Person) -> sql.Rows<Sites> {
  sites = Sites.rows().read_only()
  if person.staff is not none { return sites }
  own = SiteOperators.rows().where("member_id = {person.caller.id}")
  sites.where("name in (select site_operator.site from {own})")
}

// Narrows rows that have a `site` to those at `managed_sites`. It isn't a join, so that a search
// can use an index for it (see `search.Plans`).
fn at_managed_sites<T: sql.Named>(take rows: sql.Rows<T>, person: Person) -> sql.Rows<T> {
  if person.staff is not none { return rows }
  rows.where("site = any(array(select site.name from {managed_sites(person)}))")
}

// Picks the same rows by a join, for statements that look up one site at a time. With
// `at_managed_sites`, each lookup would go through the whole array. That took an operator of 500
// sites up to ten times as long.
fn joined_to_managed_sites<T: sql.Named>(rows: sql.Rows<T>, person: Person) -> sql.Rows<T> {
  rows.where("site in (select site.name from {managed_sites(person)})")
}

// Returns those of the sites that the person manages.
pub fn managed_among(edit tx: Tx, person: Person, sites: [Name]) -> Set<Name> {
  Set.of(tx.all<Name>("select name from {managed_sites(person)} where name = any({sites})"))
}

pub fn visible_operators(person: Person) -> sql.Rows<SiteOperators> {
  joined_to_managed_sites(SiteOperators.rows().read_only(), person)
}

pub fn sites_for_admin(_: Staff<Text>) -> sql.Writable<Sites, sql.Everyone> { Sites.rows() }

pub fn operators_for_admin(_: Staff<Text>) -> sql.Writable<SiteOperators, sql.Everyone> {
  SiteOperators.rows()
}

// Someone who manages the site in the path.
pub check Operator { pub readonly caller: SignedIn<Text>, pub readonly site: Name }

pub data OfSite { site: Name }

pub Operator is verbs.Caller<Text> {
  checks = ["manages the site"]
  fn admit(take by: Person, given: OfSite, edit tx: Tx) -> Operator {
    site = tx.one<Name>("select name from {managed_sites(by)} where name = {given.site}")
    Operator { caller: by.caller, site: error.found(site) }
  }
}

// ## Agents
// To the library, a site is a device, and its agents' keys are that device's.

pub fn Operator.key_rights(self) -> api_keys_sql.Rights { api_keys_sql.device_key_rights(@site) }

pub fn Operator.keys(self) -> List<api_keys_sql.Key> { api_keys_sql.list_device_keys(@site) }

pub fn Operator.revoke_key(self, edit tx: Tx, id: Str) {
  api_keys_sql.revoke_device_keys(edit tx, @site, id)
}

// A machine, which has a key of this site's.
pub check Agent { pub readonly site: Name }

// Fails with 401 unless the caller sent an agent's key.
pub fn Agent.of(caller: SignedIn<Text>) -> Agent {
  site = api_keys_sql.device_of(caller)
  Agent { site: Name.of(site) else panic("a key is only made for a site") }
}

// ## Overrides

pub type Overrides {}
Overrides is tables.Shared { name = "override" }

pub type OverrideSteps {}
OverrideSteps is tables.Shared { name = "override_step" }

pub fn visible_overrides(person: Person) -> sql.Rows<Overrides> {
  at_managed_sites(Overrides.rows().read_only(), person)
}

// What each visible override changes. `Overrides` comes first so that its index by id can be used.
pub fn visible_changes(person: Person) -> sql.Rows<ChangedStep> {
  "select * from {visible_overrides(person)} join {OverrideSteps.rows()} using (model, site)"
}

pub fn Operator.override_steps(self) -> sql.Rows<OverrideSteps> {
  OverrideSteps.rows().read_only().where("site = {@site}")
}

pub fn Agent.override_steps(self) -> sql.Rows<OverrideSteps> {
  OverrideSteps.rows().read_only().where("site = {@site}")
}

// Every site's, whoever manages it, since a new base table has to fit them all. The owner mustn't
// be shown these, so package.stet lets only src/publishing call this.
pub fn Owner.steps_at_every_site(self) -> sql.Rows<OverrideSteps> {
  OverrideSteps.rows().read_only().where("model = {@model}")
}

// ## Deratings

pub type Deratings {}
Deratings is tables.Shared { name = "derating" }

pub fn Operator.deratings(self) -> sql.Writable<Deratings, sql.Everyone> {
  Deratings.rows().restrict_to("site = {@site}")
}

pub fn Agent.deratings(self) -> sql.Rows<Deratings> {
  Deratings.rows().read_only().where("site = {@site}")
}

pub fn visible_deratings(person: Person) -> sql.Rows<Deratings> {
  joined_to_managed_sites(Deratings.rows().read_only(), person)
}

// Only the database's triggers write these.
pub type DeratedModels {}
DeratedModels is tables.Shared { name = "derated_model" }

pub fn visible_derated_models(person: Person) -> sql.Rows<DeratedModels> {
  at_managed_sites(DeratedModels.rows().read_only(), person)
}

// ## The steps of sites' tables
// Only `visible_overrides` and `visible_derated_models` give out the rows that these functions
// take, so a caller gets the steps of just the tables that they may see.

pub data SiteStep is sql.Row {
  model: Name,
  site: Name,
  margin: Int,
  name: Name,
  trip: Int,
  release: Int,
  ceiling: Int,
  overridden: Bool,
}

pub fn steps_of_overrides(
  overrides: sql.Rows<Overrides>,
  values: sql.Fragment<Overrides>,
) -> sql.Rows<SiteStep> {
  steps_of(overrides, values)
}

pub fn steps_of_derated_models(
  derated: sql.Rows<DeratedModels>,
  values: sql.Fragment<DeratedModels>,
) -> sql.Rows<SiteStep> {
  steps_of(derated, values)
}

// `values` selects a trip, a release and a ceiling from the joined row. The join is made here
// because its last table has every site's rows. Testing the site on that side too made Postgres
// choose plans that were dozens of times slower. This is private, or made-up rows could name any
// site.
fn steps_of<T: sql.Named>(site_tables: sql.Rows<T>, values: sql.Fragment<T>) -> sql.Rows<SiteStep> {
  """
    select model, site, margin, name, {values}, override_step.name is not null as overridden
    from {site_tables}
    join {base_tables()} using (model)
    join {base_steps()} using (model)
    left join {OverrideSteps.rows()} using (model, site, name)
    """
}

// ## Saved searches

pub type SavedSearches {}

SavedSearches is tables.OfMember {
  name = "saved_search"
  member_column = "member_id"
}

pub fn own_searches(person: Person) -> sql.Writable<SavedSearches> {
  SavedSearches.writable(person.caller.owner())
}
