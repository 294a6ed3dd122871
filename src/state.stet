// The stored data, and the rules that every change to it follows.
import server/saved_state { Tx }
import server/store
import ./geometry { Bounds }

const name_characters = ascii_set("abcdefghijklmnopqrstuvwxyz0123456789-_")

// A name goes in URLs and block ids as it is, so it has nothing that needs escaping.
pub type ChamberName = Text where 1 <= it.size <= 64 and it.bytes.all(b => name_characters.has(b))

pub data Chamber { bounds: Bounds }

pub const max_chambers = 1_000

pub type State { pub chambers: store.Table<Text, Chamber> = store.Table() }

pub State is store.Tables

pub const database = saved_state.Database<State>.new()

pub State is saved_state.Stored {
  fn rules(before: State, after: State, edit tx: Tx) {
    // A new table won't compile until it's listed here.
    State { chambers } = after

    tx.guard_rule(
      "a tomb has at most 1,000 chambers",
      chambers.size() <= max_chambers,
      message: "The tomb has too many chambers.",
    )
  }
}
