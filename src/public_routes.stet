// The routes that need no token.
import server/http { Anyone }
import server/verbs { Verbs }
import ./state { database }
import ./traits { Catalog }

pub fn add_routes(edit router: http.Router<Text>) {
  router.read("GET /catalog", show_catalog)
  router.health("/healthz", () => true)
}

fn show_catalog(_: Anyone) -> Catalog { database.state().catalog() }
