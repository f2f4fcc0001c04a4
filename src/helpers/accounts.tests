// Where scenes get their users. Each has the address NAME@example.com and the password
// "a-password".
import test_tabs { BrowserTab }
import server/scenarios {
  Checkpoint, TestClient, anonymous, as_user, becomes_true, checkpoint, last_as_reply,
}
import ../account
import ../people { Person }
import ../reset
import ../roles { Role }

// The settings in `play` add an admin, who is `signed_in("admin")`.
pub fn signed_in(name: Str) -> TestClient {
  signing_in = Server.account.sign_in("{name}@example.com", "a-password")
  as_user(name).with_login(anonymous().post_call(signing_in))
}

pub fn sign_in_by_form(tab: BrowserTab, name: Str, password: Str) {
  tab.type("Email", "{name}@example.com")
  tab.type("Password", password)
  tab.click("Sign in")
}

// The admin invites them, and they accept and sign in.
pub fn joined(name: Str, role: Role = :volunteer) -> TestClient {
  (admin, since) = (signed_in("admin"), checkpoint())
  admin.send(Server.people.invite(name, "{name}@example.com", role))
  anonymous().send(Server.reset.set_password(mailed_code(name, since), "a-password"))
  signed_in(name)
}

// Returns the code in the newest mail to them, which starts with that or with a link that ends in
// it.
pub fn mailed_code(name: Str, since: Checkpoint) -> Text {
  to_them: Text = "MAIL {name}@example.com"
  expect becomes_true(20s, () => not since.outgoing_calls(to_them).is_empty())
  line = copy last_as_reply(since.outgoing_calls(to_them)).body.lines()[0]
  Text(line.cut('#').1 else line)
}

// Their line under Accounts, as this coordinator sees it.
pub fn find_account(staff: TestClient, name: Str) -> Person? {
  copy staff.send(Server.people.list()).first_where(it => it.email == "{name}@example.com")
}

pub fn account_id(staff: TestClient, name: Str) -> Text {
  find_account(staff, name)?.id else panic("not listed")
}
