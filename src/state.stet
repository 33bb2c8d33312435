// The stored data, and the rules that every change to it has to pass.
import error
import server/saved_state { Tx }
import server/store
import ./coverage { BuildNumber, Changes }
import ./hours { Hours }
import ./traits { Catalog, Traits }

// How the studio reaches a volunteer, such as an email address or a phone number.
pub type Contact = Text
  where 1 <= it.size <= 254 and it == it.trim(),
    "must have 1 to 254 bytes, and no space at either end"

pub data Volunteer { contact: Contact, token_hash: Text, traits: Traits, hours: Hours }

pub data VolunteerIndexes { contact: store.Index<Text>, token_hash: store.Index<Text> }

pub VolunteerIndexes is store.Indexes<Text, Volunteer> {
  fn add_keys(edit self, _id: Text, volunteer: Volunteer) {
    @contact.add_unique(volunteer.contact.lower_ascii())
    @token_hash.add_unique(volunteer.token_hash)
  }
}

pub data Published { changes: Changes, at: Moment }

// The catalog is a table's only row, because every change would copy a plain field.
const catalog_key = "current"

pub type State {
  catalogs: store.Table<Text, Catalog> = store.Table(),
  pub volunteers: store.Table<Text, Volunteer, store.InMemory, VolunteerIndexes> = store.Table(),
  pub builds: store.Table<Int, Published> = store.Table(),  // by number
}

pub State is store.Tables

pub const database = saved_state.Database<State>.new()

pub const volunteer_role = 0
pub const studio_role = 1

pub fn State.catalog(self) -> Catalog {
  @catalogs.get(catalog_key) else Catalog { phones: [], languages: [], networks: [] }
}

pub fn State.set_catalog(edit self, take catalog: Catalog) { @catalogs.put(catalog_key, catalog) }

pub fn State.newest_build(self) -> Int? { @builds.all().reversed().limit(1).keys().first() }

pub State is saved_state.Stored {
  fn rules(before: State, after: State, edit tx: Tx) {
    // A new table won't compile until it's listed here.
    State { catalogs, volunteers, builds } = after

    keeps_catalog = catalogs.all_changes(before.catalogs, (_, _, _) => false)
    tx.guard_rule("only the studio sets the catalog", tx.role == studio_role or keeps_catalog)

    only_adds_builds = builds.all_changes(before.builds, (_, old_build, _) => {
      old_build is none and tx.role == studio_role
    })

    tx.guard_rule("only the studio publishes a build, and none is ever changed", only_adds_builds)

    only_own_details = volunteers.all_changes(before.volunteers, (id, _, _) => id == tx.user_id)
    tx.guard_rule(
      "a volunteer changes only their own details",
      tx.role == studio_role or only_own_details,
    )
  }

  // A token may be replaced while a request that used it is still running.
  fn check_caller(self, user: saved_state.AppUser, _now: Moment) {
    token_hash = user.key_hash else return
    if @volunteers.get(user.id)?.token_hash != token_hash {
      fail error.new(401, code: "token_revoked")
    }
  }
}
