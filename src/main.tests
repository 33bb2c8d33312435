// A scene is a test that runs the real server on a simulated network, disk and clock. They're in
// scenes/, by subject, and share scenes/helpers.tests and scenes/cast.tests.
import server/scenarios
import ./scenes/helpers { catalog_json, set_catalog, studio_token }

// Starts a server whose catalog has the phones a to d, the language hi and the network jio.
pub fn with_server(scene: fn()) {
  scenarios.run(main, settings: ["STUDIO_TOKENS=studio:{studio_token}"], () => {
    set_catalog(catalog_json())
    scene()
  })
}
