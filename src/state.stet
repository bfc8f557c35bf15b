// The stored data, and the rules that it follows. Rows are kept in memory, and each change is
// synced to a log on disk before its response is sent.
import server/private_rows { Private }
import server/saved_state { Tx }
import server/store
import ./newsletter { Newsletter }

// Each key begins with a newsletter's id, which is also the owner of the `Private` row.
pub type State { pub newsletters: store.Table<Text, Private<Newsletter>> = store.Table() }
pub State is store.Tables

pub const database = saved_state.Database<State>.new()

pub State is saved_state.Stored {
  keeps_members = true

  // This runs after every change. If a rule is broken, nothing is saved.
  fn rules(before: State, after: State, edit tx: Tx) {
    State { newsletters } = after  // A new table won't compile until it's listed here.

    true_owners = newsletters.all_changes(before.newsletters, (id, _, row) => belongs_to(row, id))
    tx.guard_rule("a row belongs to the newsletter in its key", true_owners)
  }
}

fn belongs_to<T>(row: Private<T>?, newsletter_id: Str) -> Bool {
  if row is some(stored) { stored.owner == newsletter_id } else { true }
}
