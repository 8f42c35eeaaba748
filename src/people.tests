import test_tabs { css, open_tab }
import server/scenarios { TestClient, anonymous, checkpoint, start, wait }
import ./account
import ./helpers/accounts { id_of, invited, mailed_code, signed_in }
import ./helpers/sending { at_once, only_one_saved }
import ./main { play }
import ./people
import ./reset

test "a manager invites someone as a manager, demotes them, and disables them"
    with scenarios, test_tabs {
  play(() => {
    (office, since) = (signed_in("admin").open_tab("/account"), checkpoint())
    office.click("People")
    office.type("Their name", "ann")
    office.type("Their email", "ann@example.com")
    office.type("Their role", "manager")
    office.click("Invite")
    anonymous().send(Server.reset.set_password(mailed_code("ann", since), "a-password"))

    ann = signed_in("ann")
    expect ann.send(Server.people.list()).size == 2
    office.click("Change ann@example.com")
    office.click("Make attendant")
    expect ann.send(Server.people.list()) fails e and e.kind is :forbidden
    office.click("Change ann@example.com")
    office.click("Disable")
    expect ann.send(Server.people.list()) fails e and e.kind is :signed_out
  })
}

test "a clerk can't invite anyone, or change an account" with scenarios {
  play(() => {
    ((ann, _), _) = (invited("ann", :clerk), invited("bo"))
    inviting = Server.people.invite("cy", "cy@example.com", :attendant)
    expect ann.send(inviting) fails e and e.kind is :forbidden
    for person in signed_in("admin").send(Server.people.list()) {
      expect ann.send(Server.people.set_disabled(person.id, true)) fails e and e.kind is :forbidden
    }
  })
}

test "a manager can disable another, even the first, but not themselves" with scenarios {
  play(() => {
    ((ann, ann_id), first) = (invited("ann", :manager), signed_in("admin"))
    ann.send(Server.people.set_disabled(id_of(ann, "admin"), true))
    expect first.send(Server.people.list()) fails e and e.kind is :signed_out
    expect ann.send(Server.people.set_disabled(ann_id, true)) fails e and e.kind is :forbidden
  })
}

// ## Names

const name_is_taken = "Someone else has that name. Add an initial or a last name."

fn invite_as(manager: TestClient, name: UserName, mailbox: Str) {
  manager.send(Server.people.invite(name, "{mailbox}@example.com", :attendant))
}

fn names_listed(manager: TestClient) -> List<Text> {
  manager.send(Server.people.list()).map(person => person.name).sorted()
}

fn expect_refused(manager: TestClient, name: UserName, mailbox: Str) {
  wait(1m)  // Earlier invitations have been mailed by then.
  (everyone, since) = (manager.send(Server.people.list()), checkpoint())
  expect invite_as(manager, name, mailbox) fails e and e.message == name_is_taken
  wait(1m)
  expect manager.send(Server.people.list()) == everyone and since.outgoing_calls("MAIL").is_empty()
}

test "nobody is invited under the name of someone who is active, invited or disabled"
    with scenarios {
  play(() => {
    ((_, ann_id), manager) = (invited("Ann"), signed_in("admin"))
    for name in ["Ann", "ann", " Ann "] { expect_refused(manager, name, "new") }
    invite_as(manager, "Ann B", "annb")
    expect_refused(manager, "ANN  B", "new")
    invite_as(manager, "José", "jose")
    expect_refused(manager, "JOSÉ", "new")
    manager.send(Server.people.set_disabled(ann_id, true))
    expect_refused(manager, "Ann", "new")
    expect names_listed(manager) == ["Ann", "Ann B", "José", "Manager"]
  })
}

test "an invitation keeps its name when it's sent again, and frees it when it's withdrawn"
    with scenarios {
  play(() => {
    (_, manager) = (invited("Cal", :clerk), signed_in("admin"))
    for _ in 0..2 { invite_as(manager, "Eve", "eve") }
    expect_refused(manager, "Cal", "eve")
    expect names_listed(manager) == ["Cal", "Eve", "Manager"]
    expect_refused(manager, "Eve", "second")
    manager.send(Server.people.withdraw(id_of(manager, "eve")))
    invite_as(manager, "Eve", "second")
    expect names_listed(manager) == ["Cal", "Eve", "Manager"]
  })
}

test "an invitation's link still works after sending it again is refused" with scenarios {
  play(() => {
    (manager, since) = (signed_in("admin"), checkpoint())
    invite_as(manager, "Eve", "eve")
    code = mailed_code("eve", since)
    expect_refused(manager, "Manager", "eve")
    anonymous().send(Server.reset.set_password(code, "a-password"))
    expect signed_in("eve").send(Server.account.me()).name == "Eve"
  })
}

test "a manager who's added at start-up gets the first free name" with scenarios {
  play(() => {
    manager = signed_in("admin")
    for _ in 0..2 {
      start(["ADMIN_EMAIL=second@example.com"])
      expect names_listed(manager) == ["Manager", "Manager 2"]
    }

    invite_as(manager, "MANAGER  3", "third")
    invite_as(manager, "Manager 5", "fifth")
    start(["ADMIN_EMAIL=fourth@example.com"])
    expect signed_in("fourth").send(Server.account.me()).name == "Manager 4"
  })
}

test "of two managers who invite someone under one name at once, one is refused" with scenarios {
  play(() => {
    (admin, (other, _)) = (signed_in("admin"), invited("max", :manager))
    replies = at_once([
      (admin, Server.people.invite("Eve", "eve0@example.com", :attendant)),
      (other, Server.people.invite("Eve", "eve1@example.com", :attendant)),
    ])
    expect replies[1 - only_one_saved(replies)].contains(name_is_taken)
    expect names_listed(admin) == ["Eve", "Manager", "max"]
  })
}

test "the form says beside the name that it's taken, and keeps what was typed"
    with scenarios, test_tabs {
  play(() => {
    manager = signed_in("admin")
    tab = manager.open_tab("/people")
    tab.type("Their name", "manager")
    tab.type("Their email", "max@example.com")
    tab.click("Invite")
    expect tab.texts(css("div:has(> label [name=name]) > .field-error")) == [name_is_taken]
    expect tab.value("Their name") == "manager" and tab.value("Their email") == "max@example.com"
    tab.type("Their name", "Max")
    tab.click("Invite")
    expect names_listed(manager) == ["Manager", "Max"]
  })
}

// ## Names against a plain model
// Each row is a different name. The model goes by the row, however it's then spelled.
table Name | lower: Str | upper: Str {
  ann_b    | "ann b"    | "ANN B"
  annb     | "annb"     | "ANNB"
  jose     | "jose"     | "JOSE"
  accented | "josé"     | "JOSE\u{301}"
  strauss  | "strauß"   | "STRAUSS"
}

table Gap  | text: Str {
  one      | " "
  three    | "   "
  no_break | "\u{a0}"
}

data Spelling { is_upper: Bool, gap: Gap, is_padded: Bool }

fn Spelling.of(self, name: Name) -> Text {
  words = (if @is_upper { name.upper } else { name.lower }).replace(" ", @gap.text)
  if @is_padded { "{@gap.text}{words} " } else { words }
}

type Mailbox = first | second | third
type Step = invite(Mailbox, Name, Spelling) | withdraw(Mailbox)
type Steps = List<Step> where it.size <= 20

test "an invitation is refused just when another account has its name, however it's spelled" (
  steps: Steps,
) with scenarios {
  set_time_limit(2m)
  play(() => {
    manager = signed_in("admin")
    var held = Map<Mailbox, (Name, Text)>()
    for step in steps {
      match step {
        :invite(mailbox, name, spelling) => {
          typed = spelling.of(name)
          if held.any((other, its) => other != mailbox and its.0 == name) {
            expect invite_as(manager, typed, mailbox.name) fails e and e.message == name_is_taken
          } else {
            invite_as(manager, typed, mailbox.name)
            held[mailbox] = (name, typed)
          }
        }
        :withdraw(mailbox) => if held.swap_remove(mailbox) is not none {
          manager.send(Server.people.withdraw(id_of(manager, mailbox.name)))
        }
      }

      expect names_listed(manager) == (held.values().map(it => it.1) + ["Manager"]).sorted()
    }
  })
}
