// The first screen, which has a card for each machine.
import icons { Icon }
import ../../src/account
import ../../src/machines
import ./layout { Shell }
import ./machine_card { Card }
import ./machine_forms { NewMachineDialog }

view CheckoutsScreen() at "/" in Shell {
  live me = await Server.account.me()
  live cards = await Server.machines.list()
  live stopped = @cards.count(card => card.flag is not none)
  var is_adding = false

  <title>"Checkouts"</title>
  <header>
    <hgroup>
      <h1>"Checkouts"</h1>
      if @stopped > 0 {
        <p class="danger">"{@stopped} of {@cards.size.with_noun("machine", "machines")} stopped"</p>
      } else if not @cards.is_empty() {
        <p>"Every machine is running"</p>
      }
    </hgroup>
    if @me.is_manager {
      <button on.click={@is_adding = true}><Icon name={icons.plus}/>"Add a machine"</button>
    }
  </header>
  if @cards.is_empty() {
    <div class="empty">
      <Icon name={icons.scan_barcode}/>
      <h2>"No machines yet"</h2>
      <p>"Once a manager has added the self-checkouts, you can order change for them here."</p>
    </div>
  }
  <div class="machines">
    for card in @cards { <Card card={card} may_set_up={@me.is_manager}/> }
  </div>
  if @is_adding { <NewMachineDialog on.close={@is_adding = false}/> }
}
