// One machine, with what can be done for it.
import ../../src/machines { MachineCard }

pub view Card(card: MachineCard) {
  <article class="card machine">
    <header><hgroup><h2>"Machine {card.number}"</h2><p>{card.place}</p></hgroup></header>
  </article>
}
