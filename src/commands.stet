// Passes each command to the module that carries it out. Nothing from here down waits, and a
// rejected command's edits are discarded, so it doesn't have to undo them.
import ./catalog
import ./households
import ./protocol { KeeperChange, KeeperQuery }
import ./reply { Reply }
import ./state { State }

pub fn keeper_change(edit state: State, change: KeeperChange) -> Reply {
  match change {
    :list_item(item, description) => catalog.list_item(edit state, item, description)
    :enrol(name) => households.enrol(edit state, name, households.new_code())
    :new_code(name) => households.replace_code(edit state, name, households.new_code())
    :remove(name) => households.remove(edit state, name)
  }
}

pub fn keeper_query(state: State, query: KeeperQuery) -> Reply {
  match query {
    :households => households.show(state)
  }
}
