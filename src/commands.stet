// Passes each command to the module that carries it out. Nothing from here down waits, and a
// rejected command's edits are discarded, so it doesn't have to undo them.
import ./catalog
import ./households
import ./ordering
import ./protocol { HouseholdQuery, KeeperChange, KeeperQuery, OrderChange }
import ./reply { Reply }
import ./state { State }
import ./words { Name }

pub fn order_change(edit state: State, name: Name, change: OrderChange) -> Reply {
  ordering.change(edit state, name, change)
}

pub fn household_query(state: State, name: Name, query: HouseholdQuery) -> Reply {
  match query {
    :order => ordering.show(state, name)
  }
}

pub fn keeper_change(edit state: State, change: KeeperChange) -> Reply {
  match change {
    :list_item(item, description) => catalog.list_item(edit state, item, description)
    :enrol(name) => households.enrol(edit state, name, households.new_code())
    :new_code(name) => households.replace_code(edit state, name, households.new_code())
    :remove(name) => households.remove(edit state, name)
  }
}

pub fn keeper_query(state: State, query: KeeperQuery) -> Reply {
  match query {
    :households => households.show(state)
  }
}
