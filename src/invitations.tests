// What becomes of an admin's invitations when they're disabled or given another role.
import calls { Edit }
import tasks
import test_tabs { css }
import server/scenarios { TestClient, anonymous, checkpoint, kill, start, wait }
import ./account
import ./helpers/accounts { accept, id_of, invitation, invite, invited, signed_in }
import ./main { play }
import ./people { Position }
import ./reset
import ./roles { Role }

with scenarios

fn listed(admin: TestClient) -> List<Text> {
  admin.send(Server.people.list()).map(it => it.name).sorted()
}

fn give_role(admin: TestClient, id: Str, was: Role, role: Role) {
  _ = admin.send(Server.people.set_position(id, Edit.of(Position { role: was }, Position { role })))
}

test "an admin withdraws an invitation, which ends its link and frees its address" with test_tabs {
  play(() => {
    admin = signed_in("admin")
    first_code = invite(admin, "tom", :technician)
    (office, menu) = (admin.open_tab("/people"), css("[role=menuitem]"))
    office.click("Manage tom@example.com")
    expect office.texts(menu) == ["Change role", "Disable", "Withdraw invitation"]
    office.click("Withdraw invitation")
    expect office.texts(css("tbody strong")) == ["Admin"]
    expect accept(first_code) fails e and e.code == "bad-link"

    accept(invite(admin, "tom", :technician))
    expect signed_in("tom").send(Server.account.profile()).role is :technician
    office.reload()
    office.click("Manage tom@example.com")
    expect office.texts(menu) == ["Change role", "Disable"]
  })
}

test "disabling or demoting an admin withdraws their invitations for good, and nobody else's"
    with test_tabs {
  is_demoted = each(false, true)
  play(() => {
    (first, (second, second_id)) = (signed_in("admin"), invited("sue", :admin))
    codes = [invite(second, "spare", :admin), invite(second, "tom", :technician)]
    unas_code = invite(first, "una", :technician)
    office = first.open_tab("/people")
    office.click("Manage sue@example.com")
    if is_demoted {
      office.click("Change role")
      office.type("Their role", "Technician")
      office.click("Save")
    } else {
      office.click("Disable")
    }

    expect office.texts(css("tbody strong")).sorted() == ["Admin", "sue", "una"]
    for code in codes { expect accept(code) fails e and e.code == "bad-link" }

    kill()
    start([])
    if is_demoted {
      give_role(first, second_id, :technician, :admin)
    } else {
      first.send(Server.people.set_disabled(second_id, false))
    }

    wait(11m)
    since = checkpoint()
    for name in ["spare", "tom"] {
      anonymous().send(Server.reset.send_link("{name}@example.com"))
    }

    wait(1m)
    expect since.outgoing_calls("MAIL").is_empty()
    for code in codes { expect accept(code) fails e and e.code == "bad-link" }
    expect listed(first) == ["Admin", "sue", "una"]
    accept(unas_code)
    expect signed_in("una").send(Server.account.profile()).role is :technician
  })
}

test "an account that's in use stays, and so does an invitation that another admin sent again" {
  role = each(Role.technician, :admin)
  play(() => {
    (first, (second, second_id)) = (signed_in("admin"), invited("sue", :admin))
    accept(invite(second, "tom", role))
    (tom, older_code) = (signed_in("tom"), invite(second, "vic", role))
    newer_code = invite(first, "vic", role)
    first.send(Server.people.set_disabled(second_id, true))

    expect tom.send(Server.account.profile()).role == role
    expect accept(older_code) fails e and e.code == "bad-link"
    accept(newer_code)
    expect signed_in("vic").send(Server.account.profile()).role == role
  })
}

test "an invitation that's sent just as its sender is disabled lets nobody in" {
  play(() => {
    (first, (second, second_id)) = (signed_in("admin"), invited("sue", :admin))
    (inviting, disabling) = (
      Server.people.invite(invitation("spare", :admin)),
      Server.people.set_disabled(second_id, true),
    )
    _ = simulate(only: [], () => tasks.map_index(2, i => {
      if i == 0 { second.post_call(inviting) } else { first.post_call(disabling) }
    }))

    expect listed(first) == ["Admin", "sue"]
  })
}

// ## Against a plain model

// The first admin always stays one. Sue starts out as another.
type Someone = sue | tom | vic
type Job = technician | admin

// An actor of none is the first admin.
type Step =
  | invite(actor: Someone?, Someone, Job)
  | give_role(actor: Someone?, Someone, Job)
  | set_disabled(actor: Someone?, Someone, Bool)
  | accept(Someone)
  | restart

fn Job.role(self) -> Role {
  if self is :admin { :admin } else { :technician }
}

// `sender` is none once they've accepted.
data Account { job: Job, sender: Text? = none, is_disabled: Bool = false }

type Office {
  accounts: Map<Text, Account> = Map(),
  links: List<(Text, Text)> = [],    // each name and code that was ever mailed
  working: Map<Text, Text> = Map(),  // the code that lets each name in
}

// Someone who couldn't do this leaves it to the first admin.
fn Office.acting(self, actor: Someone?, on: Someone) -> Text {
  name = actor?.name else return "admin"
  if actor != on and @accounts.get(name) == (Account { job: :admin }) { name } else { "admin" }
}

fn Office.dismiss(edit self, name: Str) {
  @accounts.retain((_, account) => account.sender != name)
  accounts = copy @accounts
  @working.retain((guest, _) => accounts.has(guest))
}

fn Office.take_step(edit self, step: Step) {
  match step {
    :invite(actor, guest, job) => {
      if @accounts.get(guest.name) is some(it) and (it.sender is none or it.is_disabled) { return }
      sender = @acting(actor, guest)
      code = invite(signed_in(sender), guest.name, job.role())
      @accounts[guest.name] = Account { job, sender }
      @links.push((guest.name, code))
      @working[guest.name] = code
    }
    :give_role(actor, target, job) => {
      account = copy (@accounts.get(target.name) else return)
      client = signed_in(@acting(actor, target))
      give_role(client, id_of(client, target.name), account.job.role(), job.role())
      @accounts[target.name] = Account { ..account, job }
      if job is not :admin { @dismiss(target.name) }
    }
    :set_disabled(actor, target, is_disabled) => {
      account = copy (@accounts.get(target.name) else return)
      client = signed_in(@acting(actor, target))
      client.send(Server.people.set_disabled(id_of(client, target.name), is_disabled))
      @accounts[target.name] = Account { ..account, is_disabled }
      if is_disabled {
        _ = @working.swap_remove(target.name)
        @dismiss(target.name)
      }
    }
    :accept(guest) => {
      accept(@working.swap_remove(guest.name) else return)
      @accounts[guest.name].sender = none
    }
    :restart => {
      kill()
      start([])
    }
  }
}

type Steps = List<Step> where it.size <= 6

test "whatever admins do, a link works just while its last sender has stayed an admin" (
  job: Job,
  earlier: Steps,
  is_demoted: Bool,
  later: Steps,
) {
  set_time_limit(5m)
  dismissal: Step = if is_demoted {
    :give_role(none, :sue, :technician)
  } else {
    :set_disabled(none, :sue, true)
  }

  play(() => {
    (first, _) = (signed_in("admin"), invited("sue", :admin))
    var office = Office {}
    office.accounts["sue"] = Account { job: :admin }
    for step in [Step.invite(:sue, :tom, job)] + earlier + [dismissal] + later {
      office.take_step(step)
      shown = first.send(Server.people.list()).filter(it => it.may_change)
      expect shown.map(it => (it.name, it.is_invited)).sorted()
        == office.accounts.map((name, it) => (name, it.sender is not none)).sorted()
    }

    for (name, code) in office.links {
      reply = anonymous().post_call(Server.reset.set_password(code, "a-password"))
      expect (reply.status() == 200) == (office.working.get(name) == code)
    }
  })
}
