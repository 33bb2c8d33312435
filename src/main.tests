// These tests run the real server on a simulated network, disk and clock.
import server/scenarios { TestClient, anonymous, as_user, kill, start }

const studio_token = "the-token-of-the-studio"

const catalog = `{"phones":["redmi","galaxy"],"languages":["hi","ta"],"networks":["jio","wifi"]}`

fn studio() -> TestClient {
  as_user("studio").with_header("authorization", "Bearer {studio_token}")
}

// Starts a server that has the catalog.
fn with_server(scene: fn()) {
  scenarios.run(main, settings: ["STUDIO_TOKENS=studio:{studio_token}"], () => {
    expect studio().put("/catalog", catalog).status() == 204
    scene()
  })
}

test "the studio sets the catalog, and anyone can read it" with scenarios {
  with_server(() => {
    expect anonymous().put("/catalog", catalog).status() == 401
    for bad_name in ["redmi", "", " nokia"] {
      expect studio().put("/catalog", catalog.replace("galaxy", bad_name)).status() == 400
    }

    kill()
    start([])
    expect anonymous().get("/catalog").body == catalog
  })
}
