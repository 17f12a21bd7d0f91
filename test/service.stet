// What the scripts share: running the built server on real sockets and files, and calling it.
import exec
import json { Json }
import settings
import unix
import web
import ./edits { Edit }

data Login is Json { name: Text, password: Text }
data Joined is Json { token: Text }
pub data Started is Json { id: Text }

pub data Upload { tablet: Text, number: Int, seen: Int, seal: Text? = none, edits: List<Edit> }
Upload is Json

// Starts the server, and waits until it says that it's ready.
pub fn start() -> exec.Child {
  program = settings.program("PROGRAM") else panic("PROGRAM isn't set")
  options = exec.Start { output: :pipe, error: :inherit, overrides: exec.any_environment() }
  :started(server) = exec.start(program, options) else panic("the server didn't start")
  if Exec.stream(server, :output)?.next() is none { panic("the server didn't start") }
  server
}

pub fn stop(server: exec.Child) {
  // On Windows, :term is a kill.
  stopped = exec.stop(server, :term, 10s)
  if stopped is not :exited(0) and Process.system() is not :windows {
    panic("the server didn't stop cleanly")
  }
}

// Kills the server, and expects a new one to show the same sheet. Returns the new one.
pub fn restart(server: exec.Child, api: web.Client, sheet: Str) -> exec.Child {
  before = download(api, sheet)
  _ = exec.stop(server, :kill, 0s)
  restarted = start()
  if download(api, sheet) != before { panic("the sheet has changed") }
  restarted
}

pub fn join(name: Str) -> web.Client { enter("/join", name, "a long password") }

pub fn enter(path: Url, name: Str, password: Str) -> web.Client {
  url = settings.url("URL") else panic("URL isn't set")
  var api = web.Client { site: web.site(url) }
  login = Login { name, password }
  api.auth = web.bearer_from_secret(api.post_json<Joined>(path, json.encode(login)).token, url)
  api
}

pub fn upload(
  api: web.Client,
  sheet: Str,
  number: Int,
  seen: Int,
  edits: [Edit],
  tablet: Str = "t",
) {
  refusal = try_upload(api, sheet, Upload { tablet, number, seen, edits: copy edits })
  if refusal != "" { panic("the upload got {refusal}") }
}

// Returns the code of the refusal, or "" if the upload is taken.
pub fn try_upload(api: web.Client, sheet: Str, sent: Upload) -> Text {
  body = json.encode(sent)
  request = web.Request { method: "POST", body: :bytes("application/json", body.bytes) }
  :response(reply) = api.send("/sheets/{sheet}/uploads", request) else panic("there's no reply")
  if reply.status == 204 { "" } else { json.parse(reply.body).at("error").text() }
}

pub fn get(api: web.Client, path: Url) -> Text {
  api.request(path, web.Request {}).body.utf8_lossy()
}

pub fn download(api: web.Client, sheet: Str) -> Text {
  api.request("/sheets/{sheet}", web.Request { max_body: 256 << 20, timeout: 60s }).body
    .utf8_lossy()
}

// Ayşe is its apprentice.
pub fn start_sheet(master: web.Client) -> Text {
  sheet = master.post_json<Started>("/sheets", `{"title":"Alif"}`).id
  _ = master.post_json<Started>("/sheets/{sheet}/apprentices", `{"name":"ayse"}`)
  sheet
}
