// The people in a scene. Someone called ann has the address ann@example.com, and everyone's
// password is "a-password".
import server/scenarios {
  Checkpoint, Reply, TestClient, anonymous, as_user, becomes_true, checkpoint, last_as_reply,
}
import ../../share/joining { anyone_may_join }
import ../account
import ../dealerships
import ../people { Invitation, Position }
import ../reset
import ../roles { Role }

// The settings in `play` add an admin, who is `signed_in("admin")`.
pub fn signed_in(name: Str) -> TestClient {
  signing_in = Server.account.sign_in("{name}@example.com", "a-password")
  as_user(name).with_login(anonymous().post_call(signing_in))
}

// Someone who works for a new dealership.
pub fn dealer(name: Str, dealership: Str) -> TestClient {
  invited(name, :dealer, signed_in("admin").send(Server.dealerships.add(dealership))).0
}

pub fn technician(name: Str) -> TestClient { invited(name, :technician).0 }

pub fn id_of(admin: TestClient, name: Str) -> Text {
  everyone = admin.send(Server.people.list())
  copy (everyone.first_where(it => it.email == "{name}@example.com") else panic("not listed")).id
}

// ## Getting in

pub fn invitation(name: Str, role: Role, dealership_id: Text? = none) -> Invitation {
  Invitation { name, email: "{name}@example.com", position: Position { role, dealership_id } }
}

// Returns the code in their link.
pub fn invite(sender: TestClient, name: Str, role: Role, dealership_id: Text? = none) -> Text {
  since = checkpoint()
  sender.send(Server.people.invite(invitation(name, role, dealership_id)))
  mailed_code(name, since)
}

// Follows a mailed link, and chooses the password.
pub fn accept(code: Str) {
  anonymous().send(Server.reset.set_password(code, "a-password"))
}

// Returns someone who has accepted the first admin's invitation, and their account's id.
pub fn invited(
  name: Str,
  role: Role = :waiting,
  dealership_id: Text? = none,
) -> (TestClient, Text) {
  admin = signed_in("admin")
  accept(invite(admin, name, role, dealership_id))
  (signed_in(name), id_of(admin, name))
}

// Someone who has joined by themselves, and has no role yet.
pub fn joined(name: Str) -> TestClient {
  if not anyone_may_join { return invited(name).0 }
  since = checkpoint()
  _ = post_join(name, none)
  as_user(name).with_login(post_join(name, mailed_code(name, since)))
}

pub fn post_join(name: Str, code: Text?) -> Reply {
  anonymous().post_call(Server.account.join(name, "{name}@example.com", "a-password", code))
}

// Returns the code in the newest mail to them, which starts with that or with a link that ends in
// it.
pub fn mailed_code(name: Str, since: Checkpoint) -> Text {
  to_them: Text = "MAIL {name.lower_ascii()}@example.com"
  expect becomes_true(20s, () => not since.outgoing_calls(to_them).is_empty())
  line = copy last_as_reply(since.outgoing_calls(to_them)).body.lines()[0]
  Text(line.cut('#').1 else line)
}
