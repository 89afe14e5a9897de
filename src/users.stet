// People log in with a name and a password, and get a bearer token. The admin adds and removes
// them.
import error
import json { Json }
import sql { Row }
import server/account { Password }
import server/db { Page, Tx }
import server/http { Anyone, NoLimit, Request, Response, SignedIn, Staff }
import server/members
import server/owned
import server/verbs { Verbs }
import ./access
import ./database { accounts }
import ./names { Name }

pub fn add_routes(edit router: http.Router<Text>) {
  router.with(members.slow, group => {
    group.write("POST /login", log_in)
    group.write("POST /password", change_password)
    group.change_after("POST /users", hash_password, add_user)
  })

  router.write("POST /logout", log_out)
  router.query("GET /users", list_users)
  router.change("DELETE /users/:user", remove_user)
}

// The library slows down whoever guesses passwords.
fn log_in(_: Anyone<NoLimit>, request: Request) -> Response {
  members.log_in_by_name(request, accounts)
}

fn log_out(caller: SignedIn<Text>, request: Request) -> Response {
  members.log_out(request, caller, accounts)
}

data PasswordChange is Json { old_password: Password, password: Password }

// This ends all of the caller's sessions, and replies with a new token.
fn change_password(caller: SignedIn<Text>, request: Request, change: PasswordChange) -> Response {
  members.new_password(
    request,
    caller,
    change.old_password,
    change.password,
    accounts,
    (_, member) => { member.to_response() },
  )
}

data NewUser is Json { name: Name, password: Text }
data HashedUser { name: Name, password: members.PasswordHash }

// Hashing is slow, so it's done before the transaction begins.
fn hash_password(_: Staff<Text>, take _: http.CallKey, new: NewUser) -> HashedUser {
  HashedUser { name: new.name, password: members.hash_password(new.password, accounts) }
}

fn add_user(_: Staff<Text>, edit tx: Tx, new: HashedUser) -> Response {
  members.add_account(edit tx, new.name, new.password, accounts).to_member().to_response(201)
}

data User is Json, Row { id: Text, name: Text }

fn list_users(_: Staff<Text>, edit tx: Tx, paging: owned.Wanted<100>) -> Page<User> {
  tx.page<User>(access.users(), "name", paging.page())
}

fn remove_user(admin: Staff<Text>, edit tx: Tx, user: Str) {
  id = id_of(edit tx, user)
  if id == admin.id { fail error.conflict("The admin can't remove themselves.") }
  members.remove_account(edit tx, id, members.as_staff(admin), accounts)
}

// Fails with 404 if nobody has that name.
pub fn id_of(edit tx: Tx, name: Str) -> Text {
  error.found(tx.one<Text>("select id from {access.users()} where name = {name}"))
}
