// The code that whoever runs the service may ask of everyone who signs up.
import error
import settings
import sha256
import server/account
import server/http { Request }

const min_bytes = 12

// It has no secret if sign-up is open.
pub type JoinCode { secret: settings.Secret? }

pub fn from_settings() -> JoinCode {
  secret = settings.secret("JOIN_CODE")

  // `settings` takes an empty variable for one that isn't set, and that would leave sign-up open.
  is_set = secret is not none or Env.names().has("JOIN_CODE")
  if is_set and not is_long_enough(secret) {
    fail settings.invalid("JOIN_CODE", "must have at least {min_bytes} bytes, or else be unset")
  }

  JoinCode { secret }
}

fn is_long_enough(secret: settings.Secret?) -> Bool {
  secret is some(code) and code.expose().exact_bytes().size >= min_bytes
}

pub fn JoinCode.check(self, request: Request) {
  // It passes exactly when sign-up is open, or this request's field has the code's very bytes.
  claim succeeds
    == (@secret is none
      or (any account.text_if_sent(from, field) returned some(given) {
        from == request and field == "code" and @secret?.expose().exact_bytes() == given.bytes
      }))

  secret = @secret else return

  // Reading the field fails if it isn't text or has a NUL, and then it isn't the code.
  sent = account.text_if_sent(request, "code") catch _ { none }
  if not (sent is some(code) and sha256.constant_time_eq(secret.expose().exact_bytes(), code)) {
    fail error.forbidden("The join code is missing or wrong.", code: "bad_join_code")
  }
}
