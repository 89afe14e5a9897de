import server/scenarios { anonymous }
import server/test_db
import ./scenes { log_in, with_server }

with scenarios

test "the admin adds a model, once however often it's sent" {
  with_server(() => {
    admin = log_in("admin")
    expect anonymous().put("/models/x1", "").status() == 401
    expect admin.put("/models/X1", "").status() == 404
    for _ in 0..2 { expect admin.put("/models/x1", "").status() == 204 }
    expect test_db.rows("select name from model") == [[some("x1")]]
  })
}
