// These tests run the real server on a simulated network, disk and clock.
import server/scenarios { TestClient, anonymous, as_user }

with scenarios

// Ann and Bo are administrators, and Rae is a reader.
fn with_server(scene: fn()) {
  admins = "ADMIN_TOKENS=ann:{token("ann")},bo:{token("bo")}"
  scenarios.run(main, settings: [admins, "READER_TOKENS=rae:{token("rae")}"], scene)
}

fn token(name: Str) -> Text { "{name}-0123456789abcdef" }

fn client(name: Str) -> TestClient {
  as_user(name).with_header("authorization", "Bearer {token(name)}")
}

test "the directory is only for those who have a token" {
  with_server(() => {
    expect anonymous().get("/people/ceo").status() == 401
    expect client("eve").get("/people/ceo").status() == 401
    expect client("rae").get("/people/ceo").status() == 404
    expect client("ann").get("/people/ceo").status() == 404
  })
}
