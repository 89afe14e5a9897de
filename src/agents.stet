// Operators hand out keys to their site's machine agents, which fetch merged tables with them.
import error
import json { Json }
import server/account { Password }
import server/api_keys_sql { Key }
import server/auth
import server/db { Tx }
import server/http { Request, Response, SignedIn }
import server/members
import server/verbs { Verbs }
import ./access { Agent, Operator }
import ./database { accounts }
import ./fetching
import ./names { Name }
import ./table_routes

pub fn add_routes(edit router: http.Router<Text>) {
  router.with(members.slow, group => {
    group.change_after("POST /sites/:site/keys", confirm_password, add_key)
  })

  router.read("GET /sites/:site/keys", list_keys)
  router.change_after("DELETE /sites/:site/keys/:id", find_key, revoke_key)

  // A key is refused by every route that doesn't list its kind.
  router.with(http.Options { caller_kinds: ["device"] }, group => {
    group.read("GET /agent/tables/:model", fetch_table)
  })
}

data NewKey is Json { label: Text, password: Password }

// A key outlasts the session that makes it, so a stolen session mustn't be enough.
fn confirm_password(
  operator: Operator,
  take _: http.CallKey,
  request: Request,
  new: NewKey,
) -> Text {
  members.confirm_caller(request, operator.caller, new.password, accounts)
  new.label
}

// Only the key's hash is stored, so this is the one time that it's shown.
fn add_key(operator: Operator, edit tx: Tx, label: Text) -> Response {
  token = auth.new_prefixed_token("agent_")
  options = api_keys_sql.Options { sessions: accounts.sessions() }
  key = api_keys_sql.add(edit tx, operator.caller, label, token, options, operator.key_rights())
  http.json(201, json.encode(key)).with_token("key", token)
}

data KeyList is Json { items: List<Key> }

fn list_keys(operator: Operator) -> KeyList { KeyList { items: operator.keys() } }

// The library takes an unknown id as already revoked. But someone who has mistyped one mustn't be
// left thinking that the key has stopped.
fn find_key(operator: Operator, take _: http.CallKey, id: Str) -> Key {
  error.found(operator.keys().first_where(key => key.id == id))
}

fn revoke_key(operator: Operator, edit tx: Tx, key: Key) { operator.revoke_key(edit tx, key.id) }

// The ETag is a hash of the table, so an agent that polls with If-None-Match gets 304 until its own
// table changes.
fn fetch_table(caller: SignedIn<Text>, request: Request, model: Name) -> Response {
  // An agent is sent the model's merged table after its deratings, or nothing.
  claim before http.json(_, body) {
    any Agent.of(_) returned agent {
      any fetching.merged_table(_, _, asked) returned merged {
        asked == model and any fetching.derated(_, _, _, _) returned sent {
          fetching.is_derated_as_read(sent.margin, sent.steps, model, merged)
            and body == json.encode(table_routes.view(model, agent.site, sent))
        }
      }
    }
  }

  agent = Agent.of(caller)
  derated = db.snapshot(tx => {
    merged = fetching.merged_table(edit tx, agent.override_steps(), model)
    fetching.derated(edit tx, agent.deratings(), model, merged)
  })

  var response = http.json(200, json.encode(table_routes.view(model, agent.site, derated)))
  response.apply_conditions(request)
  response
}
