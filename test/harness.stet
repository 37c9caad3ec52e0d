// Starts and stops the built server for the scripts, which call it by the steps in requests.stet.
import exec
import settings
import web

pub const ann_token: Literal = "ann-0123456789abcdef"
pub const bo_token: Literal = "bo-0123456789abcdef"
pub const size = 50_000

// Starts the server, and waits until it says that it's ready.
pub fn start() -> exec.Child {
  program = settings.program("PROGRAM") else panic("PROGRAM isn't set")
  options = exec.Start {
    output: :pipe,
    error: :inherit,
    overrides: exec.any_environment(),
    settings: [exec.EnvVar { name: "ADMIN_TOKENS", value: "ann:{ann_token},bo:{bo_token}" }],
  }

  :started(server) = exec.start(program, options) else panic("the server didn't start")
  if Exec.stream(server, :output)?.next() is none { panic("the server didn't start") }
  server
}

// Stops the server as an operator would, and checks that it ends cleanly.
pub fn stop(server: exec.Child) {
  if exec.stop(server, :term, 30s) is not :exited(0) { panic("the server didn't stop cleanly") }
}

// Kills the server and starts another, which knows only what's on the disk.
pub fn restart(edit server: exec.Child) {
  _ = exec.stop(server, :kill, 0s)
  server = start()
}

pub fn client(token: Str) -> web.Client {
  url = settings.url("URL") else panic("URL isn't set")
  web.Client { site: web.site(url), auth: web.bearer_from_secret(token, url), timeout: 120s }
}

pub fn id_of(number: Int) -> Text { number.zero_pad(64) }
