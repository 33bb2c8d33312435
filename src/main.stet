// A service that hands out a game's test keys to cover pairs of phone, language and network.
// NOTES.md lists the rules that must always hold, and `State.rules` in rules.stet enforces them.

import codec
import cores
import settings
import system
import server/auth
import server/config
import server/http
import server/saved_state
import ./public_routes
import ./schedule
import ./state { database, studio_role, volunteer_role }
import ./studio_routes
import ./volunteer_routes

fn add_routes(edit router: http.Router<Text>) {
  // Each of these has claims about what its routes may show, and to whom.
  claim never uses http.Router.adds except [
    public_routes.add_routes,
    studio_routes.add_routes,
    volunteer_routes.add_routes,
  ]

  public_routes.add_routes(edit router)
  studio_routes.add_routes(edit router)
  volunteer_routes.add_routes(edit router)
  router.background(schedule.add_rounds)
  router.background(schedule.run_rounds)
}

fn sign_in(studio_tokens: config.Tokens, request: http.SignInRequest) -> auth.SignIn<Text> {
  if auth.verify_token(request.bearer(), studio_tokens) is some(proof) {
    return auth.by_proof(proof, studio_role)
  }

  auth.by_hash(request.bearer(), hash => {
    saved = database.state()
    (id, _) = saved.volunteers.find(it => it.token_hash, codec.hex(hash)) else return :unknown
    :found(id, volunteer_role)
  })
}

fn main() {
  system.private_file_modes()  // so that this machine's other users can't read what it saves
  host = settings.host("HOST") else "127.0.0.1"
  port = settings.port("PORT") else 8080
  studio_tokens = config.tokens_from_env("STUDIO_TOKENS")
  http_config = http.Config { max_body: 65_536, staff_role: studio_role }

  // Check the settings first, since opening the data may upgrade it, and that can't be undone.
  http_config.validate(host)
  with saved_state.Store = database.open() {
    cores.each(config.core_count(port), _ => {
      http.serve(
        host,
        port,
        http_config,
        request => sign_in(studio_tokens, request),
        http.coded_errors,
        add_routes,
        store: database.upkeep(),
      )
    })
  }
}
