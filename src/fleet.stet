// The admin lists the fleet's models and sites, and says who owns or manages each.
import error
import json { Json }
import sql { Row }
import server/db { Page, Tx }
import server/http { Staff }
import server/owned
import server/verbs { Verbs }
import ./access { Person }
import ./names { Name }
import ./users

pub fn add_routes(edit router: http.Router<Text>) {
  router.query("GET /models", list_models)
  router.change("PUT /models/:model", add_model)
  router.change("PUT /models/:model/owners/:user", add_owner)
  router.change("DELETE /models/:model/owners/:user", remove_owner)

  router.query("GET /sites", list_sites)
  router.change("PUT /sites/:site", add_site)
  router.change("PUT /sites/:site/operators/:user", add_operator)
  router.change("DELETE /sites/:site/operators/:user", remove_operator)
}

// ## Models

data Model is Json, Row { name: Text, owners: List<Text> }

fn list_models(_: Person, edit tx: Tx, paging: owned.Wanted<100>) -> Page<Model> {
  models: sql.Rows<Model> = """
    select model.name, array(
      select person.name from {access.owners()} join {access.users()} person on person.id = member_id
      where model_owner.model = model.name order by person.name) as owners
    from {access.models()}
    """
  tx.page<Model>(models, "name", paging.page())
}

fn add_model(admin: Staff<Text>, edit tx: Tx, model: Name) {
  models = access.models_for_admin(admin)
  tx.execute("insert into {models} (name) values ({model}) on conflict (name) do nothing")
}

fn add_owner(admin: Staff<Text>, edit tx: Tx, model: Name, user: Str) {
  _ = error.found(tx.one<Text>("select name from {access.models()} where name = {model}"))
  member_id = users.id_of(edit tx, user)
  tx.execute("""
    insert into {access.owners_for_admin(admin)} (model, member_id) values ({model}, {member_id})
    on conflict (model, member_id) do nothing
    """)
}

fn remove_owner(admin: Staff<Text>, edit tx: Tx, model: Name, user: Str) {
  (owners, member_id) = (access.owners_for_admin(admin), users.id_of(edit tx, user))
  tx.must_change("delete from {owners} where model = {model} and member_id = {member_id}")
}

// ## Sites

data Site is Json, Row { name: Text, operators: List<Text> }

fn list_sites(person: Person, edit tx: Tx, paging: owned.Wanted<100>) -> Page<Site> {
  sites: sql.Rows<Site> = """
    select site.name, array(
      select person.name
      from {access.visible_operators(person)} join {access.users()} person on person.id = member_id
      where site_operator.site = site.name order by person.name) as operators
    from {access.managed_sites(person)}
    """
  tx.page<Site>(sites, "name", paging.page())
}

fn add_site(admin: Staff<Text>, edit tx: Tx, site: Name) {
  sites = access.sites_for_admin(admin)
  tx.execute("insert into {sites} (name) values ({site}) on conflict (name) do nothing")
}

fn add_operator(admin: Staff<Text>, edit tx: Tx, site: Name, user: Str) {
  sites = access.sites_for_admin(admin)
  _ = error.found(tx.one<Text>("select name from {sites} where name = {site}"))
  member_id = users.id_of(edit tx, user)
  tx.execute("""
    insert into {access.operators_for_admin(admin)} (site, member_id) values ({site}, {member_id})
    on conflict (site, member_id) do nothing
    """)
}

fn remove_operator(admin: Staff<Text>, edit tx: Tx, site: Name, user: Str) {
  (operators, member_id) = (access.operators_for_admin(admin), users.id_of(edit tx, user))
  tx.must_change("delete from {operators} where site = {site} and member_id = {member_id}")
}
