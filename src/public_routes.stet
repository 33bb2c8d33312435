// The routes that need no token.
import json { Json }
import server/http { Anyone }
import server/saved_state
import server/verbs { Verbs }
import ./state { State, database }
import ./traits { Catalog }

pub fn add_routes(edit router: http.Router<Text>) {
  claim never uses saved_state.Store except [show_catalog, check_key]

  router.read("GET /catalog", show_catalog)
  router.read("POST /keys/check", check_key)  // A POST keeps the key out of URLs and logs.
  router.health("/healthz", () => true)
}

fn show_catalog(_: Anyone) -> Catalog {
  claim any saved_state.Database<State>.state(_) returned saved { result == saved.catalog() }

  database.state().catalog()
}

data KeyToCheck is Json { key: Text }
data KeyCheck is Json { is_live: Bool }

// The game asks this before it lets someone play.
fn check_key(_: Anyone, sent: KeyToCheck) -> KeyCheck {
  claim any saved_state.Database<State>.state(_) returned saved {
    result.is_live == saved.is_held(sent.key)
  }

  KeyCheck { is_live: database.state().is_live(sent.key) }
}
