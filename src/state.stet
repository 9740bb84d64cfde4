// The stored data, and the rules that every change to it has to follow.
import server/saved_state
import server/store
import ./order { Order }
import ./words { Description, Item, Name }

pub data Listing { description: Description }

pub data Household { code_hash: [u8; 32] }

pub data State {
  catalog: store.Table<Item, Listing> = store.Table(),
  households: store.Table<Name, Household> = store.Table(),
  orders: store.Table<Name, Order> = store.Table(),
}

pub State is store.Tables

pub const database = saved_state.Database<State>.new()

pub State is saved_state.Stored {
  fn rules(_before: State, _after: State, edit _tx: saved_state.Tx) {}
}
