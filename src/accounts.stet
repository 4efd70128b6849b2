// People's accounts and sessions. Anyone may open an account, which reaches no data by itself.
import json { Json }
import server/account
import server/api_keys_sql
import server/auth
import server/http { Anyone, NoLimit, Request, Response, SignedIn }
import server/members
import server/members_sql
import server/verbs { Verbs }

pub const accounts = members_sql.Accounts {}

pub fn add_routes(edit router: http.Router<Text>) {
  // The library limits how often these can be tried.
  router.with(members.slow, group => {
    group.write("POST /accounts", sign_up)
    group.write("POST /session", log_in)
    group.write("PUT /password", change_password)
  })

  router.write("DELETE /session", log_out)
}

// The operator is named by two settings, and is the only account that may add an integrator.
pub const operator_role = 1

pub fn add_operator() {
  members.add_admin_from_env("OPERATOR_NAME", "OPERATOR_PASSWORD", accounts, role: operator_role)
}

// A bearer token is a person's session or a controller's key. The library lets a key use only the
// routes whose `caller_kinds` has "device".
pub fn sign_in(request: http.SignInRequest) -> auth.SignIn<Text> {
  person = members_sql.identify_caller(request, accounts)
  if person is not :unknown { return person }
  api_keys_sql.by_api_key(request.bearer(), members_sql.account_of)
}

data Account is Json { id: Text, name: Text }

// The library adds the session's `token`.
fn reply(status: u16, member: members.Member) -> Response {
  http.json(status, json.encode(Account { id: member.id, name: member.name }))
}

fn sign_up(_: Anyone<NoLimit>, request: Request) -> Response {
  members.sign_up_and_log_in(request, members.login_in(request, "name"), accounts, (_, member) => {
    reply(201, member.to_member())
  })
}

fn log_in(_: Anyone<NoLimit>, request: Request) -> Response {
  members.log_in(request, members.login_in(request, "name"), accounts, (_, member) => {
    reply(200, member)
  })
}

fn log_out(caller: SignedIn<Text>, request: Request) -> Response {
  members.log_out(request, caller, accounts)
}

data NewPassword is Json { old_password: account.Password, password: account.Password }

// Every session of theirs ends, and the reply has a new one's token.
fn change_password(caller: SignedIn<Text>, request: Request, new: NewPassword) -> Response {
  members.new_password(request, caller, new.old_password, new.password, accounts, (_, member) => {
    reply(200, member)
  })
}
