// The routes that the studio calls.
import server/http { Request, Response, Staff }
import server/verbs { Verbs }
import ./state { database }
import ./traits { Catalog }

pub fn add_routes(edit router: http.Router<Text>) {
  // These bodies may name every phone.
  router.with(http.Options { max_body: 1 << 20 }, group => {
    // allow(mass-assignment): the studio sets the whole catalog.
    group.write("PUT /catalog", set_catalog)
  })
}

fn set_catalog(studio: Staff<Text>, request: Request, catalog: Catalog) -> Response {
  database.write(request, studio, (state, _) => {
    state.set_catalog(catalog)
    http.empty(204)
  })
}
