// The form that moves a fault: find the right machine, look it over, and confirm.
import calls { Seen }
import locale
import router
import extra/data_table { Query }
import extra/data_table/pagination { Pagination }
import widgets/combobox { Combobox }
import widgets/toasts
import ../../src/faults
import ../../src/machine_list { MachineRow }
import ../../src/records { Fault }
import ./form_dialog { FormButtons, FormDialog }
import ./typed_text { Typed }

pub view MoveFaultDialog(machine_id: Str, fault_id: Str, seen: Seen<Fault>, on.close) {
  var chosen: MachineRow? = none

  <FormDialog title="Move this fault" on.close={on.close()}>
    <p><Typed text={seen.value.description}/>", reported {locale.date(seen.value.reported_on)}"</p>
    if @chosen is some(target) {
      <form
        on.submit={
          await Server.faults.move(machine_id, fault_id, seen, target.id)
          toasts.show("The fault has been moved to {target.serial}.", kind: :success)
          router.push("/machines/{target.id}")
        }
      >
        <strong>"Move it to this machine?"</strong>
        <dl class="particulars">
          <dt>"Product"</dt><dd>{target.product}</dd>
          <dt>"Serial number"</dt><dd class="serial">{target.serial}</dd>
          <dt>"Customer"</dt><dd>{target.customer}</dd>
          <dt>"Dealership"</dt><dd>{target.dealership}</dd>
        </dl>
        <button type="button" class="link" autofocus on.click={@chosen = none}>
          "Choose another machine"
        </button>
        <small class="muted">
          "The fault's workshop days go with it, which can change who pays on both machines."
        </small>
        <FormButtons submit="Move fault" on.cancel={on.close()}/>
      </form>
    } else {
      <MachinePicker current_id={machine_id} on.pick={@chosen = value}/>
      <footer><button type="button" on.click={on.close()}>"Cancel"</button></footer>
    }
  </FormDialog>
}

const page_size = 5

// This has pages, since a search can match any number of machines that are alike.
view MachinePicker(current_id: Str, on.pick: MachineRow) {
  var search = ""
  var page = 1
  live found = Server.machine_list.find(Query { search: @search, page: @page, page_size })
  live shown = calls.keep_previous(@found)
  live rows = @shown.value?.page.rows else []

  // An earlier search's rows stay in view until the answer comes, and may not match.
  live unpickable = @rows.filter(row => @shown.is_stale or row.id == current_id)
  live page_count = (@shown.value?.page.total else 0).ceil_div(page_size)

  // As a form that saves nothing, it's taken for a search, so nobody is warned of unsaved typing.
  <form class="picker" role="search" on.submit={}>
    <Combobox
      aria-label="Machine to move it to"
      placeholder="Search by serial number, product or customer"
      autofocus
      mode={:always_open}
      popup_label="Machines"
      text={@search}
      options={@rows}
      disabled={@unpickable}
      on.input={(@search, @page) = (value, 1)}
      on.pick={on.pick(value)}
    >
      view row(machine) {
        <div class="two-lines">
          <span>
            <Typed text={machine.product}/>" "<span class="serial">{machine.serial}</span>
          </span>
          <small>
            <Typed text={machine.customer}/>" · "<Typed text={machine.dealership}/>
            if machine.id == current_id { " · The fault is here now" }
          </small>
        </div>
      }
    </Combobox>
    if @found.failure is some(error) { <p class="alert danger" role="alert">{error.message}</p> }
    if @page_count > 1 {
      <Pagination page={@page} page_count={@page_count} on.change={@page = value}/>
    }
  </form>
}
