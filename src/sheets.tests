import server/scenarios { anonymous }
import ./main { with_server }
import ./scenes { sign_up }

with scenarios

test "a member starts a sheet with a title" {
  with_server(() => {
    hasan = sign_up("hasan")
    expect hasan.post("/sheets", `{"title":"Sülüs"}`).text_at("title") == "Sülüs"
    expect hasan.post("/sheets", `{"title":""}`).status() == 400
    expect anonymous().post("/sheets", `{"title":"Sülüs"}`).status() == 401
  })
}
