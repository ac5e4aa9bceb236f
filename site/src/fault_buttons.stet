// The buttons that only a technician gets.
import calls
import icons { Icon }
import widgets/dialog
import widgets/toasts
import ../../src/bills { FaultToClose }
import ../../src/faults
import ../../src/machine { Both }
import ../../src/machine_details { JudgedFault, MachineDetails }
import ../../src/records { Stay }
import ./bill_forms { CloseFaultDialog, ReopenFaultDialog }
import ./fault_forms { EditFaultDialog }
import ./move_form { MoveFaultDialog }

pub view FaultButtons(machine: MachineDetails, judged: JudgedFault) {
  live name = judged.fault.description
  live removal = calls.deciding_on(judged.fault)
  live moving = calls.deciding_on(judged.fault)
  live check_in = calls.deciding_on(judged.fault.stays)
  live closing = calls.deciding_on(FaultToClose {
    fault: judged.fault,
    payers: Both { parts: judged.verdicts.parts.payer, labor: judged.verdicts.labor.payer },
    document_count: judged.document_count,
  })

  live reopening = calls.deciding_on(judged.bill_number)
  var is_editing = false
  var is_moving = false
  var is_closing = false
  var is_reopening = false

  action remove() {
    skip if running

    detail = "Its workshop days go with it, which can change who pays for later faults."
    if await dialog.confirm("Remove this fault?", detail, accept: "Remove", is_destructive: true) {
      await Server.faults.remove(machine.id, judged.id, @removal.seen)
    }
  }

  <div class="row screen-only">
    if judged.billing is :not_closed {
      if judged.fault.stays.all(stay => stay.left_on is not none) {
        <button
          class="ghost small"
          aria-label="Close and bill {@name}"
          on.click={@is_closing = true}
        >
          <Icon name={icons.receipt_text}/>"Close and bill"
        </button>
        <button
          class="ghost small"
          aria-label="Check in today for {@name}"
          on.click={await Server.faults.check_in(machine.id, judged.id, @check_in.seen)}
        >
          <Icon name={icons.log_in}/>"Check in today"
        </button>
      }
      <button class="ghost small" aria-label="Edit {@name}" on.click={@is_editing = true}>
        <Icon name={icons.pencil}/>"Edit"
      </button>
      <button class="ghost small" aria-label="Move {@name}" on.click={@is_moving = true}>
        <Icon name={icons.arrow_right_left}/>"Move"
      </button>
      <button class="ghost small" aria-label="Remove {@name}" on.click={remove()}>
        <Icon name={icons.trash_2}/>"Remove"
      </button>
    } else {
      <button class="ghost small" aria-label="Reopen {@name}" on.click={@is_reopening = true}>
        <Icon name={icons.undo_2}/>"Reopen"
      </button>
    }
  </div>
  if @is_closing {
    <CloseFaultDialog
      machine={machine}
      judged={judged}
      seen={@closing.seen}
      on.close={@is_closing = false}
    />
  }
  if @is_reopening {
    <ReopenFaultDialog
      machine_id={machine.id}
      judged={judged}
      seen={@reopening.seen}
      on.close={@is_reopening = false}
    />
  }
  if @is_moving {
    <MoveFaultDialog
      machine_id={machine.id}
      fault_id={judged.id}
      seen={@moving.seen}
      on.close={@is_moving = false}
    />
  }
  if @is_editing {
    <EditFaultDialog machine={machine} judged={judged} on.close={@is_editing = false}/>
  }
}

pub view HandBackButton(machine_id: Str, serial: Str, open_stays: List<Stay>) {
  live decision = calls.deciding_on(open_stays)

  <button
    class="outlined screen-only"
    aria-label="Hand back today: {serial}"
    on.click={
      await Server.faults.hand_back(machine_id, @decision.seen)
      toasts.show("{serial} has been handed back.", kind: :success)
    }
  >
    <Icon name={icons.log_out}/>"Hand back today"
  </button>
}
