// Searches over every base table, and each table that one of the caller's sites overrides or
// derates.
import error
import filters { Filter, Sort }
import format { Flat }
import json { Json }
import sql { Row }
import server/db { PageRequest, Tx }
import server/db_query { Query }
import server/http { Response }
import server/owned
import server/row
import server/slots
import server/verbs { Verbs }
import ./access { Person }
import ./mentions
import ./page_sources
import ./search_rows { TableRow }
import ./shown { FoundStep }
import ./table_routes { TableView }

pub fn add_routes(edit router: http.Router<Text>) {
  router.read("GET /tables", search_tables)
  router.read("GET /steps", search_steps)
}

fn search_tables(person: Person, search: Search, paging: Paging) -> Response {
  run(person, :tables, search, paging)
}

fn search_steps(person: Person, search: Search, paging: Paging) -> Response {
  run(person, :steps, search, paging)
}

// ## Building a search's queries

pub type Subject = tables | steps
pub Subject is Json
pub Subject is Row

pub data Search is http.Query { filter: Text = "", sort: Text = "" }

// The count has no order, which might have every step read for nothing.
data Queries { page: Query, count: Query }

// Fails with a 400 that says what's wrong with the filter or the order.
fn build(person: Person, subject: Subject, search: Search) -> Queries {
  from constants

  filter = if search.filter.is_blank() {
    filters.everything()
  } else {
    filters.parse(search.filter)
  }

  order = if search.sort.is_blank() {
    usual_order(subject)
  } else {
    filters.parse_sort(search.sort)
  }

  // This comes first, since only a search that has been checked can be rewritten.
  checked = as_written(person, subject, filter, order)
  Queries {
    page: mentions.rewrite(person, filter, order, max_terms) else checked,
    count: mentions.rewrite(person, filter, [], max_terms)
      else as_written(person, subject, filter, []),
  }
}

const max_terms = 500

// Fails with 400 if the search has an unknown name or is too large. The library may count one
// mention of `steps` as several relations, so src/mentions.stet limits those.
fn as_written(person: Person, subject: Subject, filter: Filter, order: [Sort]) -> Query {
  from constants

  db_query.build(
    subject.name,
    filter,
    order,
    name => match error.found(Subject.from_name(name)) {
      :tables => search_rows.describe_tables(person)
      :steps => search_rows.describe_steps(person)
    },
    db_query.Limits { max_terms, max_relations: max_terms },
  )
}

// A model's base table comes before its sites' tables.
fn usual_order(subject: Subject) -> List<Sort> {
  var order: List<Sort> = [
    Sort { path: ["model"] },
    Sort { path: ["site"], null_is_smallest: true },
  ]
  if subject is :steps { order.push(Sort { path: ["trip"] }) }
  order
}

// Fails as running the search would, if it makes no sense.
pub fn validate(person: Person, subject: Subject, search: Search) {
  _ = build(person, subject, search)
}

// ## Running a search

// A search may hold a database connection for seconds. Only a few run at once, so that there are
// always some left for the agents, and no one person gets all of those turns.
pub fn run(person: Person, subject: Subject, search: Search, paging: Paging) -> Response {
  // The reply is a page that one of these two has checked.
  claim before http.json(_, body) {
    (any find_tables(_, _, _, _) returned tables { body == json.encode(tables) })
      or any find_steps(_, _, _, _) returned steps { body == json.encode(steps) }
  }

  queries = build(person, subject, search)
  found = slots.run_when_free("searches", () => 4, 20s, max_per_tenant: 3, () => {
    db.snapshot(tx => {
      turn_off_jit(edit tx)
      match subject {
        :tables => json.encode(find_tables(edit tx, person, queries, paging.page()))
        :steps => json.encode(find_steps(edit tx, person, queries, paging.page()))
      }
    })
  })

  http.json(200, found else fail error.new(429, "Too many searches are running.", code: "busy"))
}

// Postgres can spend far longer compiling a search than running it, and can't be stopped while it
// does. This is set for the transaction, since a pooler wouldn't keep a session's settings.
fn turn_off_jit(edit tx: Tx) { _ = tx.one<Text>("select set_config('jit', 'off', true)") }

// `total` counts the matches on all pages.
data Results<T> { items: List<T>, next: Text?, total: Int }
Results<T: Json> is Json

pub type Paging = owned.Wanted<100>

fn read_page<R: Row + Owned>(edit tx: Tx, queries: Queries, wanted: PageRequest) -> Results<R> {
  claim if succeeds {
    any Query.page_in<R>(_, _, _, _) returned page { identical(result.items, page.items) }
  }

  allow_plans(edit tx, :hashing_only)
  page = queries.page.page_in<R>(edit tx, wanted)
  total = row.required(tx.one<Int>(queries.count.select_count()))

  // The check of a page looks up just its own rows, which nested loops suit.
  allow_plans(edit tx, :usual)
  Results { items: page.items, next: page.next, total }
}

// With `hashing_only`, Postgres joins and groups by hashing, which reads each row once however
// wrong it is about their number, and finds an operator's sites by an index. Its usual plans can
// take hundreds of times as long.
type Plans = hashing_only | usual

fn allow_plans(edit tx: Tx, plans: Plans) {
  value: Str? = match plans {
    :hashing_only => "off"
    :usual => none  // A null puts a setting back to its default.
  }

  _ = tx.all<Text>("""
    select set_config(setting, {value}, true)
    from unnest(array['enable_nestloop', 'enable_mergejoin', 'enable_sort', 'enable_seqscan']) setting
    """)
}

fn find_steps(
  edit tx: Tx,
  person: Person,
  queries: Queries,
  wanted: PageRequest,
) -> Results<FoundStep> {
  claim if succeeds {
    any page_sources.load(_, _, _) returned sources {
      every item in result.items { sources.may_show_step(item) }
    }
  }

  claim if succeeds {
    any read_page<FoundStep>(_, _, _) returned page { result.items == page.items }
  }

  page = read_page<FoundStep>(edit tx, queries, wanted)
  sources = page_sources.load(edit tx, person, page.items.map(found => (found.model, found.site)))
  if not sources.confirm(page.items) { fail unshowable() }
  page
}

data FoundTable { view: Flat<TableView>, derated: Bool }
FoundTable is Json { writes_null = true }

fn find_tables(
  edit tx: Tx,
  person: Person,
  queries: Queries,
  wanted: PageRequest,
) -> Results<FoundTable> {
  claim if succeeds {
    any page_sources.load(_, _, _) returned sources {
      every item in result.items {
        view = item.view.value
        sources.may_show(view.model, view.site, view.margin, view.steps)
          and item.derated == sources.is_derated(view.model, view.site)
      }
    }
  }

  // They're the tables that the database found, in its order.
  claim if succeeds {
    any read_page<TableRow>(_, _, _) returned page {
      result.items.size == page.items.size and every at, found in page.items {
        view = result.items[at].view.value
        view.model == found.model and view.site == found.site
      }
    }
  }

  page = read_page<TableRow>(edit tx, queries, wanted)
  sources = page_sources.load(edit tx, person, page.items.map(found => (found.model, found.site)))
  var items = List<FoundTable>()
  for TableRow { model, site, derated, .. } in page.items {
    found = sources.table(model, site) else fail unshowable()
    if derated != sources.is_derated(model, site) { fail unshowable() }
    items.push(FoundTable { view: Flat(table_routes.view(model, site, found)), derated })
  }

  Results { items, next: page.next, total: page.total }
}

// Only a bug in the SQL or another program's writes can cause this.
fn unshowable() -> error.Error {
  error.other("a search found something that's hidden, or that no merged table has")
}
