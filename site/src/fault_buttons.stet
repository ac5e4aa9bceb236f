// The buttons that only a technician gets.
import calls
import icons { Icon }
import widgets/dialog
import widgets/toasts
import ../../src/faults
import ../../src/machine_details { JudgedFault, MachineDetails }
import ../../src/records { Stay }
import ./fault_forms { EditFaultDialog }

pub view FaultButtons(machine: MachineDetails, judged: JudgedFault) {
  live name = judged.fault.description
  live removal = calls.deciding_on(judged.fault)
  live check_in = calls.deciding_on(judged.fault.stays)
  var is_editing = false

  action remove() {
    skip if running

    detail = "Its workshop days go with it, which can change who pays for later faults."
    if await dialog.confirm("Remove this fault?", detail, accept: "Remove", is_destructive: true) {
      await Server.faults.remove(machine.id, judged.id, @removal.seen)
    }
  }

  <div class="row screen-only">
    if judged.fault.stays.all(stay => stay.left_on is not none) {
      <button
        class="ghost small"
        aria-label="Check in today for {@name}"
        on.click={await Server.faults.check_in(machine.id, judged.id, @check_in.seen)}
      >
        <Icon name={icons.log_in}/>"Check in today"
      </button>
    }
    <button class="ghost small" aria-label="Edit {@name}" on.click={@is_editing = true}>
      <Icon name={icons.pencil}/>"Edit"
    </button>
    <button class="ghost small" aria-label="Remove {@name}" on.click={remove()}>
      <Icon name={icons.trash_2}/>"Remove"
    </button>
  </div>
  if @is_editing {
    <EditFaultDialog machine={machine} judged={judged} on.close={@is_editing = false}/>
  }
}

pub view HandBackButton(machine_id: Str, serial: Str, open_stays: List<Stay>) {
  live decision = calls.deciding_on(open_stays)

  <button
    class="outlined screen-only"
    aria-label="Hand back today: {serial}"
    on.click={
      await Server.faults.hand_back(machine_id, @decision.seen)
      toasts.show("{serial} has been handed back.", kind: :success)
    }
  >
    <Icon name={icons.log_out}/>"Hand back today"
  </button>
}
