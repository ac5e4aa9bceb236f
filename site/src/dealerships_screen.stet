// The admin's list of the shops that sell machines.
import editing { Draft }
import ../../src/dealerships { Dealership }
import ./layout { Shell }

view DealershipsScreen() at "/dealerships" in Shell {
  live all = await Server.dealerships.list()

  <title>"Dealerships"</title>
  <main class="flow narrow">
    <hgroup>
      <h1>"Dealerships"</h1>
      <p>"Each dealer works for one of these, and sees only the machines that it sold."</p>
    </hgroup>
    <form
      class="row"
      on.submit={
        _ = await Server.dealerships.add(form)
        form.reset()
      }
    >
      <div>
        <input name="name" aria-label="New dealership" placeholder="New dealership" required/>
      </div>
      <button class="primary">"Add"</button>
    </form>
    if @all.is_empty() {
      <p class="empty">"Add a dealership, and then invite its dealers from People."</p>
    }
    <ul class="list">
      for dealership in @all { <DealershipRow dealership={dealership}/> }
    </ul>
  </main>
}

view DealershipRow(dealership: Dealership) {
  var is_renaming = false

  <li tabindex="-1">
    if @is_renaming {
      <RenameForm dealership={dealership} on.close={@is_renaming = false}/>
    } else {
      <div><strong>{dealership.name}</strong></div>
      <button class="ghost" aria-label="Rename {dealership.name}" on.click={@is_renaming = true}>
        "Rename"
      </button>
    }
  </li>
}

view RenameForm(dealership: Dealership, on.close) {
  var draft = Draft.of(dealership.name)

  // A draft of one text has no named field, so Stet can't put the server's reason beside it.
  var refusal: Text? = none

  <form
    class="row"
    edits={edit @draft}
    key={dealership.id}
    on.submit={
      await Server.dealerships.rename(dealership.id, form) catch error {
        if error.field != "name" { fail error }
        @refusal = error.message
        return
      }

      on.close()
    }
  >
    <div>
      <input
        aria-label="Name"
        aria-invalid={if @refusal is not none { "true" }}
        value={edit @draft}
        on.input={@refusal = none}
        required
        autofocus
      />
      if @refusal is some(refusal) { <small class="field-error" role="alert">{refusal}</small> }
    </div>
    <button class="primary">"Save"</button>
    <button type="button" on.click={on.close()}>"Cancel"</button>
  </form>
}
