// The stored data, and the rules that every change to it has to pass.
import error
import server/saved_state { Tx }
import server/store
import ./calendar { Calendar }
import ./water { Density }

const id_characters = ascii_set_where(c => c is 'a'..='z' | 'A'..='Z' | '0'..='9' | '-' | '_')

// What researchers call a glacier or a stake in a URL.
pub type Id = Text
  where 1 <= it.size <= 40 and it.bytes.all(c => id_characters.has(c)),
    "must be 1 to 40 letters, digits, hyphens or underscores"

pub type Name = Text where 1 <= it.size <= 200

pub data Glacier { name: Name, calendar: Calendar }

pub type Area = Int where 1 <= it <= 1_000_000_000_000

// `area_m2` is the part of the glacier that the stake stands for.
pub data Stake { area_m2: Area, ice_density_kg_m3: Density }

pub type State {
  pub glaciers: store.Table<Text, Glacier> = store.Table(),
  pub stakes: store.Table<(Text, Text), Stake> = store.Table(),  // by glacier and id
}

pub State is store.Tables

pub const database = saved_state.Database<State>.new()

pub fn State.glacier(self, id: Str) -> Glacier {
  @glaciers.get(id) else fail error.not_found("There's no such glacier.")
}

pub fn State.stake(self, glacier_id: Str, id: Str) -> Stake {
  @stakes.get((glacier_id, id)) else fail error.not_found("There's no such stake.")
}

// A glacier's stakes, with their ids. This fails if there's no such glacier.
pub fn State.stakes_of(self, glacier_id: Str) -> List<(Text, Stake)> {
  _ = @glacier(glacier_id)
  @stakes.all().under(glacier_id).to_list().map((((_, id), stake)) => (id, stake))
}

const max_glaciers = 1_000
const max_stakes_per_glacier = 500

pub State is saved_state.Stored {
  fn rules(before: State, after: State, edit tx: Tx) {
    // A new table won't compile until it's listed here.
    State { glaciers, stakes } = after

    glacier_exists = stakes.all_changes(before.stakes, ((glacier, _), _, stake) => {
      stake is none or glaciers.has(glacier)
    })

    tx.guard_rule("a stake is on a glacier", glacier_exists)

    no_stakes_left = glaciers.all_changes(before.glaciers, (id, _, glacier) => {
      glacier is not none or stakes.count_under(id) == 0
    })

    tx.guard_rule(
      "a glacier with stakes is never removed",
      no_stakes_left,
      message: "This glacier still has stakes.",
    )

    tx.guard_rule(
      "the glaciers are within their quota",
      glaciers.size() <= max_glaciers,
      message: "The archive holds at most 1,000 glaciers.",
    )

    few_stakes = stakes.all_changes(before.stakes, ((glacier, _), _, _) => {
      stakes.count_under(glacier) <= max_stakes_per_glacier
    })

    tx.guard_rule(
      "the stakes are within their quota",
      few_stakes,
      message: "A glacier has at most 500 stakes.",
    )
  }
}
