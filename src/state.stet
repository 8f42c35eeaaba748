// What the server saves, and the rules that it follows. Rows are held in memory, and each change is
// synced to a log on disk before the reply is sent.
import server/members
import server/saved_state
import server/store
import ./machine { Machine }
import ./roles { Role }
import ./stamp { Stamp }

// A form shows the message that follows each `where`.
pub type UserName = Text
  where not it.is_blank() and it.char_count() <= 100, "Enter a name of up to 100 characters."

pub type State {
  // By user id. Show these to others, and not email addresses.
  pub names: store.Table<Text, UserName> = store.Table(),
  pub machines: store.Table<Int, Machine> = store.Table(),  // by number
}

pub State is store.Tables

pub const database = saved_state.Database<State>.new()

// Users sign in with an email address that they've shown is theirs. Their session is in a cookie.
pub const store_options: saved_state.Options = saved_state.Options {
  members: members.Options {
    token_transport: :cookie,
    names: :confirmed_emails,
    // This lets one manager remove another who has left.
    top_role: Role.manager.rank(),
  },
}

pub State is saved_state.Stored {
  keeps_members = true
  keeps_jobs = true
  staff_role = Role.manager.rank()  // The lowest rank for an export that takes `Staff`.

  // This runs after every change, whichever mutation, job or sign-up made it. If a rule is broken,
  // nothing is saved. Each `proved require` shows that no mutation can break the rule above it.
  fn rules(before: State, after: State, edit tx: saved_state.Tx) {
    State { names, machines } = after
    is_manager = tx.role >= Role.manager.rank()

    only_own_name = names.all_changes(before.names, (member_id, _, _) => member_id == tx.user_id)
    tx.guard_rule("only a manager can set someone else's name", only_own_name or is_manager)

    same_machines = machines.all_changes(before.machines, (_, was, now) => was?.place == now?.place)
    kept_machines = tx.keeps_rule("only a manager sets up machines", same_machines or is_manager)
    proved require kept_machines

    own_stamp = Stamp(tx)
    is_own_flag = machines.all_new_values(
      before.machines,
      machine => machine.stop,
      stop => stop is none or stop?.stamp == own_stamp,
    )
    kept_flags = tx.keeps_rule("nobody flags a machine in someone else's name", is_own_flag)
    proved require kept_flags
  }
}
