// The dialogs that add a machine or change one.
import editing { Draft }
import ../../src/machines
import ./form_parts { DialogButtons, Field, FormDialog }

pub view NewMachineDialog(on.close) {
  <FormDialog title="New machine" on.close={on.close()}>
    <form
      on.submit={
        await Server.machines.add(form)
        form.reset()
        on.close()
      }
    >
      <Field label="Number" name="number" inputmode="numeric" required autofocus/>
      <Field label="Where it is (optional)" name="place" placeholder="By the main doors"/>
      <DialogButtons submit="Add" on.close={on.close()}/>
    </form>
  </FormDialog>
}

pub view MoveDialog(card: machines.MachineCard, on.close) {
  var draft = Draft.of(card.place)

  <FormDialog title="Machine {card.number}" on.close={on.close()}>
    <form
      edits={edit @draft}
      key={card.number}
      on.submit={
        await Server.machines.move(card.number, form)
        on.close()
      }
    >
      <Field label="Where it is" value={edit @draft} autofocus/>
      <DialogButtons submit="Save" on.close={on.close()}/>
    </form>
  </FormDialog>
}

pub view FlagDialog(number: Int, on.close) {
  <FormDialog title="Machine {number} has stopped" on.close={on.close()}>
    <form
      on.submit={
        await Server.machines.flag_stopped(number, form)
        form.reset()
        on.close()
      }
    >
      <p class="muted">"Its orders will go to the front of the cash office's queue."</p>
      <Field label="What's wrong" name="reason" value="Out of change" autofocus/>
      <DialogButtons submit="Flag it" on.close={on.close()}/>
    </form>
  </FormDialog>
}
