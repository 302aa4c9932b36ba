// The saved data, and the rules that every change to it has to follow.
import server/saved_state
import server/store
import ./catalog { Catalog }
import ./protocol { Command }
import ./refusal { Refusal }

pub type State { pub readonly catalog: Catalog = Catalog.new() }

pub State is store.Tables

pub const database = saved_state.Database<State>.new()

pub State is saved_state.Stored {
  fn rules(_before: State, _after: State, edit _tx: saved_state.Tx) {}
}

pub fn State.run(edit self, command: Command) -> List<Text> fails Refusal {
  match command {
    :append(album, batch) => @catalog.append(album, batch)
  }
}
