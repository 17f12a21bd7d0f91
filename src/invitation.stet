// The secret phrase that keeps strangers from signing up.
import error
import settings { Secret }
import sha256
import system

// Without a phrase, sign-up is open.
pub type Invitation { phrase: Secret? }

pub fn from_settings() -> Invitation {
  // `settings.secret` would take an empty phrase for none, and so leave sign-up open by mistake.
  phrase = Env.get("INVITATION") else return Invitation { phrase: none }
  if not (phrase.exact_bytes().utf8() is some(text) and 16 <= text.char_count() <= 200) {
    fail settings.invalid("INVITATION", "has to be a phrase of 16 to 200 characters")
  }

  Invitation { phrase: Secret.of(phrase) }
}

pub spec fn Invitation.admits(self, sent: Text?) -> Bool {
  if @phrase is some(phrase) { sent is some(text) and text == phrase.expose() }
}

pub fn Invitation.check(self, sent: Text?) {
  claim succeeds == @admits(sent)

  phrase = @phrase else return
  if not (sent is some(text) and sha256.constant_time_eq(phrase.expose(), text)) {
    fail error.forbidden("you need an invitation to join", code: "not_invited")
  }
}
