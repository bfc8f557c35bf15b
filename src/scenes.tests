// Helpers for the tests that run the real server on a simulated network, disk and clock. Each scene
// begins on Monday 2027-03-01.
import server/scenarios { TestClient, anonymous, as_user }
import ./main

pub fn with_server(scene: fn()) { scenarios.run(main.main, scene) }

pub fn sign_up(name: Str) -> TestClient {
  as_user(name).with_login(anonymous().post("/join", "name={name}&password={name}+password", :form))
}

pub const weekly = `{"name":"The Weekly","word_limit":1000}`

// Returns the new newsletter's path.
pub fn start_weekly(editor: TestClient) -> Text {
  "/newsletters/{editor.post("/newsletters", weekly).text_at("id")}"
}
