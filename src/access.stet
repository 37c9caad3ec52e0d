// Who may call the service. Administrators and readers are named in settings, and no route adds
// one, so an administrator can't make up a second one to approve their own upload.
import settings
import server/auth
import server/config
import server/http

pub const administrator_role = 1

pub type Callers { administrators: config.Tokens, readers: config.Tokens }

pub fn Callers.from_settings() -> Callers {
  Callers {
    administrators: config.tokens_from_env("ADMIN_TOKENS"),
    readers: if settings.has("READER_TOKENS") {
      config.tokens_from_env("READER_TOKENS")
    } else {
      config.empty_tokens()
    },
  }
}

pub fn administrators() -> List<Text> { settings.Given<Callers>.get().administrators.names() }

pub fn sign_in(request: http.SignInRequest) -> auth.SignIn<Text> {
  callers = settings.Given<Callers>.get()
  if auth.verify_token(request.bearer(), callers.administrators) is some(proof) {
    return auth.by_proof(proof, administrator_role)
  }

  auth.by_token(request.bearer(), callers.readers)
}
