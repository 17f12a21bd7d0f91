// A service where apprentices and a master share sheets of pen strokes. NOTES.md lists what must
// always hold, and README.md says how each of those rules is checked.

import cores
import settings
import system
import server/account
import server/auth
import server/config
import server/http
import server/members
import server/saved_state
import ./accounts
import ./attempts
import ./corrections
import ./invitation
import ./moving
import ./old_seals
import ./privacy
import ./sheets
import ./state { database }
import ./uploads
import ./views
import ./waiting

// Only `accounts.join` makes an account, and it claims to ask for the invitation first.
claim never uses members.sign_up_by_name except [accounts.join]
claim never uses account.sign_up_with_rules except [members.sign_up_by_name]
claim never uses members.add_account except [members.sign_up_by_name]

fn add_routes(edit router: http.Router<Text>) {
  accounts.add_routes(edit router)
  sheets.add_routes(edit router)
  uploads.add_routes(edit router)
  views.add_routes(edit router)
  corrections.add_routes(edit router)
  attempts.add_routes(edit router)
  router.health("/healthz", () => true)
}

fn sign_in(request: http.SignInRequest) -> auth.SignIn<Text> {
  caller = members.identify_caller(request, database.members())

  // A lost tablet could hold back a request's body until after a change of password. So a good
  // token is checked again once the body is in, which is what `:down` asks for here. An upload too
  // large to wait for is checked again as it's saved, like any write.
  if caller is :known(_) and request.with_body() is none { :down } else { caller }
}

// HOSTS lists the names that the server answers to, and DATA is the folder for its data.
fn main() {
  system.private_file_modes()  // so that this machine's other users can't read what it saves
  host = settings.host("HOST") else "127.0.0.1"
  port = settings.port("PORT") else 8080
  required_invitation = invitation.from_settings()

  http_config = http.Config { max_body: 65_536, logged_params: ["sheet"] }

  // Check the settings first, since opening the data may upgrade it, and that can't be undone.
  http_config.validate(host)
  with saved_state.Store = database.open(), settings.Given = settings.give(required_invitation) {
    waiting.catch_up()
    old_seals.catch_up()
    cores.each(config.core_count(port), _ => {
      http.serve(
        host,
        port,
        http_config,
        sign_in,
        http.coded_errors,
        add_routes,
        store: database.upkeep(),
      )
    })
  }
}
