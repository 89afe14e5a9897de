// Each person's saved searches. Only the text is saved, so a search finds what its owner may see on
// the day that it's run.
import error
import json { Json }
import sql { Row }
import server/db { Page, Tx }
import server/http
import server/row
import server/verbs { Verbs }
import ./access { Person }
import ./names { Name }
import ./search { Paging, Search, Subject }

pub fn add_routes(edit router: http.Router<Text>) {
  router.query("GET /searches", list)
  router.change("PUT /searches/:name", save)
  router.change("DELETE /searches/:name", remove)
  router.read("GET /searches/:name/results", run)
}

const max_searches_each = 1_000

type SearchText = Text where it.size <= 8_192, "must be at most 8,192 bytes"
data NewSearch is Json { subject: Subject, filter: SearchText = "", sort: SearchText = "" }
data Saved is Json, Row { name: Text, subject: Subject, filter: Text, sort: Text }

fn list(person: Person, edit tx: Tx, paging: Paging) -> Page<Saved> {
  tx.page<Saved>(access.own_searches(person), "name", paging.page())
}

fn save(person: Person, edit tx: Tx, name: Name, new: NewSearch) {
  search.validate(person, new.subject, Search { filter: new.filter, sort: new.sort })
  own = access.own_searches(person)
  others = row.required(tx.one<Int>("select count(*) from {own} where name <> {name}"))
  if others >= max_searches_each {
    fail error.conflict("You may save {max_searches_each} searches.", code: "too_many_searches")
  }

  tx.execute("""
    insert into {own} (name, subject, filter, sort)
    values ({name}, {new.subject}, {new.filter}, {new.sort})
    on conflict (member_id, name) do update
    set subject = excluded.subject, "filter" = excluded."filter", sort = excluded.sort
    """)
}

fn remove(person: Person, edit tx: Tx, name: Name) {
  tx.must_change("delete from {access.own_searches(person)} where name = {name}")
}

fn run(person: Person, name: Name, paging: Paging) -> http.Response {
  own = access.own_searches(person)
  saved = error.found(db.one<Saved>("select * from {own} where name = {name}"))
  search.run(person, saved.subject, Search { filter: saved.filter, sort: saved.sort }, paging)
}
