// How the machines may change. `State.rules` applies these to every change, whatever made it.
import server/saved_state { Tx }
import ./roles { Role }
import ./stamp { Stamp }
import ./state { State }

pub fn of_setting_up(before: State, after: State, edit tx: Tx) {
  is_manager = tx.role >= Role.manager.rank()
  same_machines =
    after.machines.all_changes(before.machines, (_, was, now) => was?.place == now?.place)
  kept_machines = tx.keeps_rule("only a manager sets up machines", same_machines or is_manager)
  proved require kept_machines
}

pub fn of_flags(before: State, after: State, edit tx: Tx) {
  own_stamp = Stamp(tx)
  is_own_flag = after.machines.all_new_values(
    before.machines,
    machine => machine.stop,
    stop => stop is none or stop?.stamp == own_stamp,
  )
  kept_flags = tx.keeps_rule("nobody flags a machine in someone else's name", is_own_flag)
  proved require kept_flags
}
