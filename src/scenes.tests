// Helpers for tests that run the real server beside an empty database, on a simulated network.
import json
import sql
import server/db { Schema }
import server/scenarios { Reply, TestClient, anonymous, as_user }
import server/test_db
import ./database
import ./derating { DeratedStep }
import ./main as server
import ./samples { critical, hot, warm }
import ./throttle { Step }

pub fn with_server(scene: fn()) {
  settings = ["ADMIN_NAME=admin", "ADMIN_PASSWORD=the password of admin"]
  test_db.run(server.main, database.Migrations.steps, settings: settings, scene)
}

// Writes to the scene's database without going through the server.
pub fn as_another_program(statement: sql.Statement) {
  with db.Pool = db.new_pool(), db.Db = test_db.of_scene() {
    db.transaction(tx => tx.execute(statement))
  }
}

pub fn credentials(name: Str) -> Text {
  json.object().put("name", name).put("password", "the password of {name}").finish()
}

pub fn log_in(name: Str) -> TestClient {
  as_user(name).with_login(anonymous().post("/login", credentials(name)))
}

// Has the admin add someone, and returns them logged in.
pub fn add_user(admin: TestClient, name: Str) -> TestClient {
  expect admin.post("/users", credentials(name)).status() == 201
  log_in(name)
}

// Adds the model, and returns a new user who owns it.
pub fn add_owner(admin: TestClient, name: Str, model: Str) -> TestClient {
  owner = add_user(admin, name)
  expect admin.put("/models/{model}", "").status() == 204
  expect admin.put("/models/{model}/owners/{name}", "").status() == 204
  owner
}

// Adds the site, and returns a new user who manages it.
pub fn add_operator(admin: TestClient, name: Str, site: Str) -> TestClient {
  operator = add_user(admin, name)
  expect admin.put("/sites/{site}", "").status() == 204
  expect admin.put("/sites/{site}/operators/{name}", "").status() == 204
  operator
}

pub fn publish(owner: TestClient, model: Str, steps: List<Step>, margin: Int = 50) -> Reply {
  owner.put(
    "/models/{model}/table",
    json.object().put("margin", margin).put("steps", steps).finish(),
  )
}

pub fn steps_in(reply: Reply) -> List<Step> { json.decode<List<Step>>(reply.json_at("steps")) }

pub fn numbers_in(reply: Reply) -> Text {
  samples.numbers_of(json.decode<List<DeratedStep>>(reply.json_at("steps")))
}

// `changes` is a JSON object, with a member for each step.
pub fn override(operator: TestClient, site: Str, model: Str, changes: Str) -> Reply {
  operator.put("/sites/{site}/overrides/{model}", "\{\"steps\":{changes}}")
}

pub fn drop_step(operator: TestClient, site: Str, model: Str, step: Str) -> Reply {
  operator.delete("/sites/{site}/overrides/{model}/steps/{step}")
}

pub fn derate(operator: TestClient, site: Str, name: Str, body: Str) -> Reply {
  operator.put("/sites/{site}/deratings/{name}", body)
}

// Mo owns the model x1, whose base table is warm, hot and critical. Ann manages Oslo, and Bo Lima.
pub data Fleet { admin: TestClient, mo: TestClient, ann: TestClient, bo: TestClient }

pub fn set_up_fleet() -> Fleet {
  admin = log_in("admin")
  mo = add_owner(admin, "mo", "x1")
  expect publish(mo, "x1", [warm, hot, critical]).status() == 200
  (ann, bo) = (add_operator(admin, "ann", "oslo"), add_operator(admin, "bo", "lima"))
  Fleet { admin, mo, ann, bo }
}

pub fn with_fleet(scene: fn(Fleet)) { with_server(() => scene(set_up_fleet())) }

pub fn add_key(operator: TestClient, site: Str) -> Reply {
  (label, password) = ("rack of {operator.name}", "the password of {operator.name}")
  operator.post(
    "/sites/{site}/keys",
    json.object().put("label", label).put("password", password).finish(),
  )
}

// Returns a machine that has the key in `added`.
pub fn agent_with(added: Reply) -> TestClient {
  as_user("agent").with_header("authorization", "Bearer {added.text_at("key")}")
}

// Returns the person, who'll send `tags` in If-Match.
pub fn matching(person: TestClient, tags: Str) -> TestClient {
  person.with_header("if-match", tags)
}

// Fetches the table again, with the ETag of an earlier reply.
pub fn poll(agent: TestClient, model: Str, earlier: Reply) -> Reply {
  agent.with_header("if-none-match", earlier.header("etag")).get("/agent/tables/{model}")
}

pub fn search(
  person: TestClient,
  path: Str,
  filter: Str = "",
  sort: Str = "",
  rest: Str = "",
) -> Reply {
  person.get("{path}?filter={filter.percent_encode()}&sort={sort.percent_encode()}{rest}")
}

data TableName is json.Json { model: Text, site: Text? }

// Writes each table on a page as model:site.
pub fn tables_found(reply: Reply) -> Text {
  found = json.decode<List<TableName>>(reply.json_at("items"))
  found.map(each => "{each.model}:{each.site else "base"}").join(" ")
}

// The fleet, but x1 has just warm and hot, and there's a model x2 that has no base table.
pub fn with_two_steps(scene: fn(Fleet)) {
  with_fleet(fleet => {
    expect publish(fleet.mo, "x1", [warm, hot]).status() == 200
    expect fleet.admin.put("/models/x2", "").status() == 204
    scene(fleet)
  })
}

// Like `with_two_steps`, but x2 has a table of one step, and Oslo has the derating `room`.
pub fn with_hot_room(scene: fn(Fleet)) {
  with_two_steps(fleet => {
    only = Step { name: "only", trip: 900, release: 880, ceiling: 1999 }
    expect publish(fleet.admin, "x2", [only], margin: 20).status() == 200
    expect derate(fleet.ann, "oslo", "room", `{"earlier":50,"percent":90}`).status() == 200
    scene(fleet)
  })
}

// The fleet, but Oslo and Lima each override x1, and the admin has published a table for x2.
pub fn with_four_tables(scene: fn(Fleet)) {
  with_fleet(fleet => {
    _ = fleet.admin.put("/models/x2", "")
    _ = publish(fleet.admin, "x2", [Step { ..warm, trip: 720, ceiling: 2400 }], margin: 20)
    _ = override(fleet.ann, "oslo", "x1", `{"hot":{"ceiling":1500}}`)
    _ = override(
      fleet.bo,
      "lima",
      "x1",
      `{"warm":{"trip":600,"release":500},"critical":{"ceiling":400}}`,
    )
    scene(fleet)
  })
}
