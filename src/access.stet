// Who may sign in. Everyone who can shares one set of books.
import settings
import server/auth
import server/config
import server/http

pub const bookkeeper_role = 0
pub const owner_role = 1

pub type People { owners: config.Tokens, bookkeepers: config.Tokens }

pub fn People.from_settings() -> People {
  People {
    owners: config.tokens_from_env("OWNER_TOKENS"),
    bookkeepers: if settings.has("BOOKKEEPER_TOKENS") {
      config.tokens_from_env("BOOKKEEPER_TOKENS")
    } else {
      config.empty_tokens()
    },
  }
}

// Bookkeepers are tried first, so a token that's in both lists by mistake gets the lesser role.
pub fn People.sign_in(self, request: http.SignInRequest) -> auth.SignIn<Text> {
  if auth.verify_token(request.bearer(), @bookkeepers) is some(proof) {
    return auth.by_proof(proof, bookkeeper_role)
  }

  auth.by_proof(auth.verify_token(request.bearer(), @owners), owner_role)
}
