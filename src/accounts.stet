// Signing up, logging in and out, and changing a password.
import error
import settings
import unicode
import server/account
import server/http { Anyone, NoLimit, Request, Response, SignedIn }
import server/members
import server/rate
import server/rules
import server/verbs { Verbs }
import ./invitation { Invitation }
import ./state { database }

pub fn add_routes(edit router: http.Router<Text>) {
  router.write("POST /logout", log_out)

  // These hash a password, so they get a longer time limit.
  router.with(members.slow, group => {
    group.write("POST /join", join)
    group.write("POST /login", log_in)
    group.write("POST /password", change_password)
  })
}

// server/members limits these two itself.
fn join(_: Anyone<NoLimit>, request: Request) -> Response {
  claim before members.sign_up_by_name(_, _) {
    any settings.Given<Invitation>.get() returned required {
      required.admits(none)
        or any account.text_if_sent(_, _) returned text { required.admits(text) }
    }
  }

  // This comes first, so that a stranger can't learn which names are taken or have a password
  // hashed. An invitation that can't be read is as good as none.
  sent = account.text_if_sent(request, "invitation") catch error.Error { status: 400 | 415, .. } {
    none
  }

  settings.Given<Invitation>.get().check(sent)
  members.sign_up_by_name(request, database)
}

fn log_in(_: Anyone<NoLimit>, request: Request) -> Response {
  members.log_in_by_name(request, database)
}

fn log_out(caller: SignedIn<Text>, request: Request) -> Response {
  members.log_out(request, caller, database)
}

// The library allows a member 10 wrong guesses at `old_password`, and then one every 30 s. Each
// token gets fewer, or a lost tablet could use them all up and so never be shut out.
const guesses = rate.Rate { name: "password guesses", n: 1, per: 1m, burst: 8 }

// This ends all of the caller's tokens, and the library adds a new one to the response.
fn change_password(caller: SignedIn<Text>, request: Request) -> Response {
  was = account.password_in(request, "old_password")
  now = account.password_in(request, "new_password")
  check_is_not_name(caller, request)

  session = session_of(caller)
  guess = rate.try_charge(guesses, session, 1) else fail rate.over_limit_error(guesses, session)
  reply = members.new_password(
    request,
    caller,
    was,
    now,
    database,
    (_, member) => member.to_response(),
  ) catch e {
    // A bad new password is refused before the old one is tried.
    if e.status == 400 { rate.refund(guesses, take guess) } else { rate.commit(take guess) }
    fail e
  }

  rate.commit(take guess)
  reply
}

fn session_of(caller: SignedIn<Text>) -> Text {
  sessions = database.members().list_sessions(rules.caller(caller))
  sessions.first_where(it => it.is_current)?.id
    else fail error.new(401, "the session has ended", code: "bad_key")
}

// Joining refuses this, but the library's change of password doesn't.
fn check_is_not_name(caller: SignedIn<Text>, request: Request) {
  // It can't be read as text if it has a NUL, and then it's no name.
  typed = account.text_in(request, "new_password") catch error.Error { status: 400, .. } { return }
  if caseless(typed) == caseless(error.found(database.members().get(caller.id)).name) {
    fail error.bad_request(
      "the password can't be the name that you sign in with",
      code: "bad_password",
    )
  }
}

// This compares as joining does. Unlike `unicode.name_key`, it makes I, ı, İ and i all one letter.
fn caseless(text: Str) -> Text {
  var folded = ""
  for c in unicode.nfc(unicode.trim(text)).chars {
    folded.push_char(unicode.lower_char(unicode.upper_char(c)))
  }

  folded.replace("ß", "ss")
}
