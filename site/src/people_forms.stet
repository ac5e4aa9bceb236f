// The forms that invite someone and change their role.
import editing { Draft }
import ../../src/dealerships { Dealership }
import ../../src/people { Invitation, Person, Position }
import ../../src/roles { Role }
import ./field { Field }
import ./form_dialog { FormButtons, FormDialog }
import ./typed_text { isolated }

pub view InviteDialog(dealerships: List<Dealership>, on.close) {
  var draft = Draft<Invitation>.blank().preset((edit new) => new.position.role.set(:dealer))

  <FormDialog title="Invite someone" on.close={on.close()}>
    <form
      edits={edit @draft}
      key={1}
      on.submit={
        await Server.people.invite(form)
        on.close()
      }
    >
      <Field label="Their name" value={edit @draft.name} required autocomplete="off"/>
      <Field
        label="Their email"
        value={edit @draft.email}
        type="email"
        required
        autocomplete="off"
      />
      <PositionFields position={edit @draft.position} dealerships={dealerships}/>
      <FormButtons submit="Send invitation" on.cancel={on.close()}/>
    </form>
  </FormDialog>
}

pub view RoleDialog(person: Person, dealerships: List<Dealership>, on.close) {
  var draft = Draft.of(person.position)

  <FormDialog title="{isolated(person.name)}'s role" on.close={on.close()}>
    <form
      edits={edit @draft}
      key={person.id}
      on.submit={
        await Server.people.set_position(person.id, form)
        on.close()
      }
    >
      <PositionFields position={edit @draft} dealerships={dealerships}/>
      <FormButtons submit="Save" on.cancel={on.close()}/>
    </form>
  </FormDialog>
}

view PositionFields(edit position: Draft<Position>, dealerships: List<Dealership>) {
  <div>
    <label>
      "Their role"
      <select value={edit @position.role}>
        for role in Role.all key role { <option value={role}>{role.label}</option> }
      </select>
    </label>
    if @position.role.value() is some(role) { <small class="muted">{duties(role)}</small> }
  </div>
  if @position.role.value() is some(:dealer) {
    <div>
      <label>
        "Their dealership"
        <select value={edit @position.dealership_id}>
          <option value="">
            if dealerships.is_empty() { "Add one under Dealerships first" } else { "Choose one" }
          </option>
          for dealership in dealerships { <option value={dealership.id}>{dealership.name}</option> }
        </select>
      </label>
    </div>
  }
}

table duties(role: Role) -> Str {
  :waiting    => "Sees nothing yet."
  :dealer     => "Registers sales, and sees only their dealership's machines."
  :technician => "Sees every machine, and records faults and workshop dates."
  :admin      => "Corrects sales and manages people. Can demote or disable you."
}
