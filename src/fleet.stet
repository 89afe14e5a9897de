// The admin lists the fleet's models.
import server/db { Tx }
import server/http { Staff }
import server/verbs { Verbs }
import ./access
import ./names { Name }

pub fn add_routes(edit router: http.Router<Text>) { router.change("PUT /models/:model", add_model) }

fn add_model(admin: Staff<Text>, edit tx: Tx, model: Name) {
  models = access.models_for_admin(admin)
  tx.execute("insert into {models} (name) values ({model}) on conflict (name) do nothing")
}
