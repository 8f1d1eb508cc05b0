// The stored data, and the rules that every change to it has to pass.
import server/saved_state { Tx }
import server/store
import ./seconds { Second }

// Names appear in paths, and have one spelling each.
pub type Name = Text where is_name(it), "must be 1 to 64 lowercase letters, digits, - or _"

fn is_name(text: Str) -> Bool {
  1 <= text.size <= 64 and text.bytes.all(byte => byte is 'a'..='z' | '0'..='9' | '-' | '_')
}

pub type Quorum = Int where 1 <= it <= 100
pub type Freshness = Int where 1 <= it <= 3600

pub data Component { quorum: Quorum, fresh_seconds: Freshness, created: Second }

pub type State { pub components: store.Table<Text, Component> = store.Table() }
pub State is store.Tables

pub const database = saved_state.Database<State>.new()

pub State is saved_state.Stored {
  fn rules(before: State, after: State, edit tx: Tx) {
    // A new table won't compile until it's listed here. Give it a rule, or write `name: _`.
    State { components } = after

    // A late check is judged by the component's settings, so new ones would reach into the past.
    are_components_fixed = components.all_old_rows(before.components, _ => false)
    kept_components = tx.keeps_rule("a component is never changed or removed", are_components_fixed)
    proved require kept_components
  }
}
