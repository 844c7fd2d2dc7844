// Signing up, logging in and deleting an account.
import error
import json
import server/account
import server/http { Anyone, NoLimit, Request, Response, SignedIn }
import server/members
import server/verbs { Verbs }
import ./state { database }

pub fn add_routes(edit router: http.Router<Text>) {
  router.write("POST /logout", log_out)

  // These hash a password, so they get a longer time limit.
  router.with(members.slow, group => {
    group.write("POST /join", join)
    group.write("POST /login", log_in)
    group.write("DELETE /me", delete_account)
  })

  database.background(edit router, operator => {
    members.clean_up_removed(operator, database, (state, tx, _) => {
      state.clear_account_from_a_game(tx.user_id)
    })
  })
}

// server/members limits these two itself. Give any other route that lets anyone write a rate limit
// (`stet doc http.Limit`).
fn join(_: Anyone<NoLimit>, request: Request) -> Response {
  members.sign_up_by_name(request, database)
}

fn log_in(_: Anyone<NoLimit>, request: Request) -> Response {
  members.log_in_by_name(request, database)
}

fn log_out(caller: SignedIn<Text>, request: Request) -> Response {
  members.log_out(request, caller, database)
}

// A password that's sent has to be right. For ten minutes after logging in, it can be left out.
fn delete_account(caller: SignedIn<Text>, request: Request, body: http.Body) -> Response {
  password = account.password_if_sent(request)
  if password is none and has_password(body) {
    fail error.forbidden("The password has to be text.", code: "bad_password")
  }

  password_grace = if password is none { 600s } else { 0s }
  members.delete_account(request, caller, password, database, password_grace)
}

// `password_if_sent` overlooks one that isn't text, such as a number.
fn has_password(body: http.Body) -> Bool {
  sent = json.parse(body.bytes) catch _ { return false }
  sent.at("password").has_value()
}
