// A scene is a test that runs the real server on a simulated network, disk and clock. They're in
// scenes/, by subject, and share scenes/helpers.tests and scenes/cast.tests.
import server/scenarios
import ./scenes/helpers { studio, studio_token }

pub const catalog =
  `{"phones":["redmi","galaxy"],"languages":["hi","ta"],"networks":["jio","wifi"]}`

// Starts a server that has the catalog.
pub fn with_server(scene: fn()) {
  scenarios.run(main, settings: ["STUDIO_TOKENS=studio:{studio_token}"], () => {
    expect studio().put("/catalog", catalog).status() == 204
    scene()
  })
}
