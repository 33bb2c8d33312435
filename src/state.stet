// The stored data, and the rules that every change to it has to pass.
import server/saved_state { Tx }
import server/store
import ./traits { Catalog }

// The catalog is a table's only row, because every change would copy a plain field.
const catalog_key = "current"

pub type State { catalogs: store.Table<Text, Catalog> = store.Table() }
pub State is store.Tables

pub const database = saved_state.Database<State>.new()

pub const studio_role = 1

pub fn State.catalog(self) -> Catalog {
  @catalogs.get(catalog_key) else Catalog { phones: [], languages: [], networks: [] }
}

pub fn State.set_catalog(edit self, take catalog: Catalog) { @catalogs.put(catalog_key, catalog) }

pub State is saved_state.Stored {
  fn rules(before: State, after: State, edit tx: Tx) {
    // A new table won't compile until it's listed here.
    State { catalogs } = after

    keeps_catalog = catalogs.all_changes(before.catalogs, (_, _, _) => false)
    tx.guard_rule("only the studio sets the catalog", tx.role == studio_role or keeps_catalog)
  }
}
