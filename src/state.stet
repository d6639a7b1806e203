// The stored data, and the rules that every change to it has to pass.
import server/saved_state { Tx }
import server/store
import ./access
import ./property { Property }

pub type State {
  pub properties: store.Table<Text, Property> = store.Table(),  // by name
}

pub State is store.Tables

pub const database = saved_state.Database<State>.new()

pub State is saved_state.Stored {
  keeps_members = true

  fn rules(before: State, after: State, edit tx: Tx) {
    State { properties: _ } = after  // A new table won't compile until it's listed here.
    property_rules(before, after, edit tx)
  }
}

fn property_rules(before: State, after: State, edit tx: Tx) {
  may_define = access.may(tx, :define_properties)
  by_administrator = after.properties.all_changes(before.properties, (_, _, _) => may_define)
  tx.guard_rule("only administrators define properties", by_administrator)

  tx.guard_rule(
    "there are at most 1,000 properties",
    after.properties.size() <= 1_000,
    message: "There are too many properties.",
  )
}
