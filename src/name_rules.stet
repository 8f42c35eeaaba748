// How people's names may change. `State.rules` applies these to every change, whatever made it.
import server/saved_state { Tx }
import ./naming
import ./roles { Role }
import ./state { State }

pub fn of_giving_names(before: State, after: State, edit tx: Tx) {
  is_manager = tx.role >= Role.manager.rank()
  only_own_name =
    after.names.all_changes(before.names, (member_id, _, _) => member_id == tx.user_id)
  tx.guard_rule("only a manager can set someone else's name", only_own_name or is_manager)

  // This isn't an invariant, since accounts that already share a name may keep it.
  has_own_name = after.names.all_new_values(
    before.names,
    name => naming.key(name),
    key => after.names.count_by(it => it.name, key) == 1,
  )
  kept_names = tx.keeps_rule("nobody is given a name that another account has", has_own_name)
  proved require kept_names
}
