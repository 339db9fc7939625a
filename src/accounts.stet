// Signing up, logging in and logging out. Any member may be an estimator on one job and a bidder on
// another.
import error
import settings
import sha256
import server/account
import server/http { Anyone, NoLimit, Request, Response, SignedIn }
import server/members
import server/verbs { Verbs }
import ./state { database }

pub fn add_routes(edit router: http.Router<Text>) {
  router.write("POST /logout", log_out)

  // These hash a password, so they get a longer time limit.
  router.with(members.slow, group => {
    group.write("POST /join", join)
    group.write("POST /login", log_in)
  })
}

// The code that it takes to sign up, or none if anyone may.
pub data JoinCode { required: settings.Secret? }

fn JoinCode.admits(self, request: Request) -> Bool {
  required = @required else return true

  // A code that can't be read is as wrong as any other.
  sent = account.text_in(request, "code") catch _ { return false }
  sha256.constant_time_eq(sent, required.expose())
}

// server/members limits these two itself, though not the guesses at a join code.
fn join(_: Anyone<NoLimit>, request: Request) -> Response {
  // This comes first, so that a stranger can't have a password hashed or be told a name is taken.
  if not settings.Given<JoinCode>.get().admits(request) {
    fail error.new(403, "signing up needs the shop's code", code: "bad_code")
  }

  members.sign_up_and_log_in(request, members.login_in(request, "name"), database, (_, member) => {
    // An address can't be invited until it's confirmed, and this service sends no mail.
    error.check(not member.unconfirmed, "a name can't have an @ after its start", code: "bad_name")
    member.to_member().to_response()
  })
}

fn log_in(_: Anyone<NoLimit>, request: Request) -> Response {
  members.log_in_by_name(request, database)
}

fn log_out(caller: SignedIn<Text>, request: Request) -> Response {
  members.log_out(request, caller, database)
}
