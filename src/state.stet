// The stored data, and the rules that every change to it has to pass.
import error
import server/saved_state { Tx }
import server/store
import ./calendar { Calendar }

const id_characters = ascii_set_where(c => c is 'a'..='z' | 'A'..='Z' | '0'..='9' | '-' | '_')

// What researchers call a glacier or a stake in a URL.
pub type Id = Text
  where 1 <= it.size <= 40 and it.bytes.all(c => id_characters.has(c)),
    "must be 1 to 40 letters, digits, hyphens or underscores"

pub type Name = Text where 1 <= it.size <= 200

pub data Glacier { name: Name, calendar: Calendar }

pub type State { pub glaciers: store.Table<Text, Glacier> = store.Table() }
pub State is store.Tables

pub const database = saved_state.Database<State>.new()

pub fn State.glacier(self, id: Str) -> Glacier {
  @glaciers.get(id) else fail error.not_found("There's no such glacier.")
}

const max_glaciers = 1_000

pub State is saved_state.Stored {
  fn rules(_before: State, after: State, edit tx: Tx) {
    // A new table won't compile until it's listed here.
    State { glaciers } = after

    tx.guard_rule(
      "the glaciers are within their quota",
      glaciers.size() <= max_glaciers,
      message: "The archive holds at most 1,000 glaciers.",
    )
  }
}
