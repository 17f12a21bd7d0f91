// Helpers for the tests that run the real server on a simulated network, disk and clock.
import json
import server/scenarios { Reply, TestClient, anonymous, as_user }

pub fn sign_up(name: Str) -> TestClient {
  as_user(name).with_login(anonymous().post("/join", "name={name}&password={name}+password", :form))
}

// Returns the new sheet's path.
pub fn start_sheet(master: TestClient, apprentices: [Text], title: Str = "Alif") -> Text {
  id = master.post("/sheets", json.object().put("title", title).finish()).text_at("id")
  for name in apprentices { expect seat(master, "/sheets/{id}", name).status() == 201 }
  "/sheets/{id}"
}

pub fn seat(master: TestClient, sheet: Str, name: Str) -> Reply {
  master.post("{sheet}/apprentices", json.object().put("name", name).finish())
}
