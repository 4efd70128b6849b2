// People's accounts and sessions. Anyone may open an account, which reaches no data by itself.
import json { Json }
import server/auth
import server/http { Anyone, NoLimit, Request, Response }
import server/members
import server/members_sql
import server/verbs { Verbs }

const accounts = members_sql.Accounts {}

pub fn add_routes(edit router: http.Router<Text>) {
  // The library limits how often these can be tried.
  router.with(members.slow, group => { group.write("POST /accounts", sign_up) })
}

pub fn sign_in(request: http.SignInRequest) -> auth.SignIn<Text> {
  members_sql.identify_caller(request, accounts)
}

data Account is Json { id: Text, name: Text }

fn sign_up(_: Anyone<NoLimit>, request: Request) -> Response {
  members.sign_up_and_log_in(request, members.login_in(request, "name"), accounts, (_, member) => {
    http.json(201, json.encode(Account { id: member.id, name: member.name }))
  })
}
