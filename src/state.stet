// The stored data, and the rules that every change to it has to pass.
import server/saved_state { Tx }
import server/store
import ./person { Person }

pub type State {
  pub people: store.Table<Text, Person> = store.Table(),  // Those who are active, by id.
}

pub State is store.Tables

pub const database = saved_state.Database<State>.new()

pub State is saved_state.Stored {
  fn rules(_before: State, _after: State, edit _tx: Tx) {}
}
