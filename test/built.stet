// Helpers for the scripts that run the built server. A script is started in an empty folder, with
// the program's path in PROGRAM, a free port in PORT, and its address in URL.
import exec
import json { Json }
import settings
import time
import web

const operator_token = "a-long-token-for-the-operator"

// Starts the server, and waits until it says that it's ready.
pub fn start() -> exec.Child {
  program = settings.program("PROGRAM") else panic("PROGRAM isn't set")
  options = exec.Start {
    output: :pipe,
    error: :inherit,
    env: [exec.Variable { name: "OPERATOR_TOKENS", value: "olga:{operator_token}" }],
    overrides: exec.any_environment(),
  }

  :started(server) = exec.start(program, options) else panic("the server didn't start")
  if Exec.stream(server, :output)?.next() is none { panic("the server didn't start") }
  server
}

pub fn stop(take server: exec.Child) {
  if exec.stop(server, :term, 30s) is not :exited(0) { panic("the server didn't stop cleanly") }
}

fn client(token: Str) -> web.Client {
  url = settings.url("URL") else panic("URL isn't set")
  auth = web.bearer_from_secret(Text(token), url)

  // The largest requests take seconds in a development build, and longer on a busy machine.
  web.Client { site: web.site(url), auth, timeout: 2m }
}

pub fn operator() -> web.Client { client(operator_token) }

data Key is Json { token: Text }

pub fn probe(location: Str) -> web.Client {
  body = json.object().put("kind", "probe").put("location", location)
  client(operator().post_json<Key>("/keys", body.finish()).token)
}

pub data Check { component: Text, at: time.Timestamp, passed: Bool }
data Checks is Json { checks: List<Check> }
data Receipt is Json { accepted: Int }

// Sends a batch that has to be accepted whole.
pub fn send(by: web.Client, checks: List<Check>) {
  receipt = by.post_json<Receipt>("/checks", json.encode(Checks { checks }))
  if receipt.accepted != checks.size { panic("checks were refused") }
}
