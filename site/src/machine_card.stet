// One machine, with what can be done for it.
import icons { Icon }
import widgets/dialog
import widgets/menus
import ../../src/machines { MachineCard }
import ./machine_forms { FlagDialog, MoveDialog }
import ./order_views { OrderLink }
import ./stop_notice { StopNotice }

pub view Card(card: MachineCard, may_set_up: Bool) {
  var is_flagging = false

  <div class="card machine" class.stopped={card.flag is not none}>
    <header>
      <span class="lane-light" aria-hidden="true">"{card.number}"</span>
      <hgroup><h2>"Machine {card.number}"</h2><p>{card.place}</p></hgroup>
      if card.flag is none {
        <span class="status success">"Running"</span>
      } else {
        <span class="status danger">"Stopped"</span>
      }
      if may_set_up { <SetUpMenu card={card}/> }
    </header>
    if card.flag is some(flag) { <StopNotice flag={flag}/> }
    for order in card.orders { <OrderLink order={order}/> }
    <footer>
      <a
        class="button"
        class.primary={card.flag is not none and card.orders.is_empty()}
        href="/machines/{card.number}/order"
        aria-label="Order change for machine {card.number}"
      >
        <Icon name={icons.coins}/>"Order change"
      </a>
      if card.flag is none {
        <button
          class="ghost"
          aria-label="Flag machine {card.number} as stopped"
          on.click={@is_flagging = true}
        >
          <Icon name={icons.flag}/>"Flag as stopped"
        </button>
      }
    </footer>
    if @is_flagging {
      <FlagDialog number={card.number} on.close={@is_flagging = false}/>
    }
  </div>
}

view SetUpMenu(card: MachineCard) {
  var is_moving = false

  action remove() {
    skip if running

    is_sure = await dialog.confirm(
      "Remove machine {card.number}?",
      detail: "Its past orders are kept.",
      accept: "Remove",
      is_destructive: true,
    )
    if is_sure { await Server.machines.remove(card.number) }
  }

  <menus.Menu class="ghost icon small" aria-label="Set up machine {card.number}">
    view label() { <Icon name={icons.ellipsis_vertical}/> }
    <menus.MenuItem on.click={@is_moving = true}>"Change where it is"</menus.MenuItem>
    <menus.MenuItem on.click={remove()}>"Remove this machine"</menus.MenuItem>
  </menus.Menu>
  if @is_moving { <MoveDialog card={card} on.close={@is_moving = false}/> }
}
