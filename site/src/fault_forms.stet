// The forms that record a fault and correct one, along with its stays in the workshop.
import editing { Draft }
import icons { Icon }
import page
import time { Date }
import ../../src/faults
import ../../src/machine_details { JudgedFault, MachineDetails }
import ../../src/records { Fault }
import ./field { Field }
import ./form_dialog { FormButtons, FormDialog }

pub view NewFaultDialog(machine: MachineDetails, on.close) {
  var draft = Draft<Fault>.blank().preset((edit new) => new.reported_on.set(machine.today))

  <FormDialog title="Record a fault" on.close={on.close()}>
    <form
      edits={edit @draft}
      key={machine.id}
      on.submit={
        await Server.faults.record(machine.id, form)
        on.close()
      }
    >
      <FaultFields fault={edit @draft} today={machine.today}/>
      <FormButtons submit="Record" on.cancel={on.close()}/>
    </form>
  </FormDialog>
}

pub view EditFaultDialog(machine: MachineDetails, judged: JudgedFault, on.close) {
  var draft = Draft.of(judged.fault)

  <FormDialog title="Edit this fault" on.close={on.close()}>
    <form
      edits={edit @draft}
      key={judged.id}
      on.submit={
        await Server.faults.correct(machine.id, judged.id, form)
        on.close()
      }
    >
      <FaultFields fault={edit @draft} today={machine.today}/>
      <FormButtons submit="Save" on.cancel={on.close()}/>
    </form>
  </FormDialog>
}

view FaultFields(edit fault: Draft<Fault>, today: Date) {
  fn add_stay() {
    edit stay = @fault.stays.add()
    stay.id.set(page.uuid())
    stay.arrived_on.set(today)
  }

  <Field label="What's wrong?" value={edit @fault.description} required autofocus/>
  <div>
    <Field label="Reported on" type="date" value={edit @fault.reported_on} required/>
    <small class="muted">
      "The day that the customer first told anyone. This decides who pays."
    </small>
  </div>
  <fieldset class="stays">
    <legend>"Days in the workshop"</legend>
    for i, _ in @fault.stays {
      <div class="stay">
        <div class="fields">
          <Field
            label="Arrived"
            aria-label="Arrived, stay {i + 1}"
            type="date"
            value={edit @fault.stays[i].arrived_on}
            required
          />
          <Field
            label="Left"
            aria-label="Left, stay {i + 1}"
            type="date"
            value={edit @fault.stays[i].left_on}
          />
        </div>
        <button
          type="button"
          class="ghost icon"
          aria-label="Remove stay {i + 1}"
          on.click={_ = @fault.stays.remove(i)}
        >
          <Icon name={icons.x}/>
        </button>
      </div>
    }
    <small class="muted">
      if @fault.stays.is_empty() {
        "None so far. A repair at the customer's home adds no days."
      } else {
        "Both dates count. Leave “Left” blank while the machine is still here."
      }
    </small>
    <button type="button" on.click={add_stay()}><Icon name={icons.plus}/>"Add a stay"</button>
  </fieldset>
}
