// Who is calling, and which rows they may reach. A statement can only take a table from one of
// these functions, so a handler can't forget a rule.

import sql
import server/auth
import server/http { Staff }
import server/members_sql
import server/tables
import ./database { accounts }

pub const admin_role = 1

pub fn sign_in(request: http.SignInRequest) -> auth.SignIn<Text> {
  members_sql.identify_caller(request, accounts)
}

pub fn users(_: Staff<Text>) -> sql.Rows<members_sql.MemberName> { members_sql.member_names() }

// ## Models

pub type Models {}
Models is tables.Shared { name = "model" }

pub fn models_for_admin(_: Staff<Text>) -> sql.Writable<Models, sql.Everyone> { Models.rows() }
