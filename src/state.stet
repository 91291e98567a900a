// The stored data, and the rules that every change to it has to follow.
import server/saved_state { Tx }
import server/store
import ./access
import ./ship { Ship }

pub type State { pub ships: store.Table<Text, Ship> = store.Table() }
pub State is store.Tables

pub const database = saved_state.Database<State>.new()

const max_ships = 1_000

pub State is saved_state.Stored {
  keeps_members = true

  fn rules(before: State, after: State, edit tx: Tx) {
    // A new table won't compile until it's listed here.
    State { ships } = after

    by_office = ships.all_changes(before.ships, (_, _, _) => access.is_office(tx.role))
    tx.guard_rule("only the fleet office changes a ship", by_office)

    tx.guard_rule(
      "the fleet has at most 1,000 ships",
      ships.size() <= max_ships,
      message: "The fleet already has 1,000 ships.",
    )
  }
}
