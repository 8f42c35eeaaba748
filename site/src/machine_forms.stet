// The dialogs that add a machine or change one.
import ../../src/machines
import ./form_parts { DialogButtons, Field, FormDialog }

pub view NewMachineDialog(on.close) {
  <FormDialog title="New machine" on.close={on.close()}>
    <form
      on.submit={
        await Server.machines.add(form)
        form.reset()
        on.close()
      }
    >
      <Field label="Number" name="number" inputmode="numeric" required autofocus/>
      <Field label="Where it is (optional)" name="place" placeholder="By the main doors"/>
      <DialogButtons submit="Add" on.close={on.close()}/>
    </form>
  </FormDialog>
}
