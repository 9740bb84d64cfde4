// Passes each command to the module that carries it out. Nothing from here down waits, and a
// rejected command's edits are discarded, so it doesn't have to undo them.
import ./catalog
import ./protocol { KeeperChange }
import ./reply { Reply }
import ./state { State }

pub fn keeper_change(edit state: State, change: KeeperChange) -> Reply {
  match change {
    :list_item(item, description) => catalog.list_item(edit state, item, description)
  }
}
