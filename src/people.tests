import test_tabs { css, open_tab }
import server/scenarios { TestClient, anonymous, checkpoint, wait }
import ./account { mailed_code, signed_in }
import ./main { play }
import ./people
import ./reset
import ./roles { Role }

// Returns someone whom the owner has invited, and their account's id.
pub fn invited(name: Str, role: Role = :front_desk) -> (TestClient, Text) {
  owner = signed_in("owner")
  accept(send_invitation(owner, name, role))
  (signed_in(name), id_of(owner, name))
}

// Returns the code in their link.
fn send_invitation(owner: TestClient, name: Str, role: Role) -> Text {
  since = checkpoint()
  owner.send(Server.people.invite(name, "{name}@example.com", role))
  mailed_code(name, since)
}

fn accept(code: Str) {
  anonymous().send(Server.reset.set_password(code, "a-password"))
}

fn id_of(owner: TestClient, name: Str) -> Text {
  everyone = owner.send(Server.people.list())
  copy (everyone.first_where(it => it.email == "{name}@example.com") else panic("not listed")).id
}

test "an owner invites another, demotes them, and disables them" with scenarios, test_tabs {
  play(() => {
    (office, since) = (signed_in("owner").open_tab("/account"), checkpoint())
    office.click("Team")
    office.type("Their name", "ann")
    office.type("Their email", "ann@example.com")
    office.type("Their role", "Owner")
    office.click("Invite")
    anonymous().send(Server.reset.set_password(mailed_code("ann", since), "a-password"))

    ann = signed_in("ann")
    expect ann.send(Server.people.list()).size == 2
    office.click("Make ann@example.com front desk")
    expect ann.send(Server.people.list()) fails e and e.kind is :forbidden
    office.click("Disable ann@example.com")
    expect ann.send(Server.people.list()) fails e and e.kind is :signed_out
  })
}

test "the front desk can't invite anyone, give a role or disable an account" with scenarios {
  play(() => {
    ((ann, _), _) = (invited("ann"), invited("bo"))
    for role in Role.all {
      expect ann.send(Server.people.invite("cy", "cy@example.com", role)) fails e
        and e.kind is :forbidden
    }

    for person in signed_in("owner").send(Server.people.list()) {
      expect ann.send(Server.people.set_role(person.id, :owner)) fails e and e.kind is :forbidden
      expect ann.send(Server.people.set_disabled(person.id, true)) fails e and e.kind is :forbidden
    }
  })
}

test "an owner can disable another, even the first, but not themselves" with scenarios {
  play(() => {
    ((ann, ann_id), first) = (invited("ann", :owner), signed_in("owner"))
    ann.send(Server.people.set_disabled(id_of(ann, "owner"), true))
    expect first.send(Server.people.list()) fails e and e.kind is :signed_out
    expect ann.send(Server.people.set_disabled(ann_id, true)) fails e and e.kind is :forbidden
  })
}

// ## Invitations that are waiting when an owner goes

test "disabling or demoting an owner withdraws every invitation, for good"
    with scenarios, test_tabs {
  (button, undo) = each(
    ("Disable bob@example.com", "Enable bob@example.com"),
    ("Make bob@example.com front desk", "Make bob@example.com owner"),
  )
  play(() => {
    (pat, (bob, _)) = (signed_in("owner"), invited("bob", :owner))
    codes = [send_invitation(bob, "rob", :owner), send_invitation(pat, "dee", :front_desk)]
    team = pat.open_tab("/people")
    for pressed in [button, undo] {
      team.click(pressed)
      for code in codes { expect accept(code) fails e and e.code == "bad_code" }
      expect team.texts(css(".list small")).map(it => Text(it.cut_last(' ').1 else ""))
        == ["owner@example.com", "bob@example.com"]

      since = checkpoint()
      for name in ["rob", "dee"] {
        anonymous().send(Server.reset.send_link("{name}@example.com"))
      }

      wait(30s)
      expect since.outgoing_calls("MAIL").is_empty()
    }

    new_code = send_invitation(pat, "dee", :front_desk)
    expect accept(codes[1]) fails e and e.code == "bad_code"
    accept(new_code)
    expect not signed_in("dee").send(Server.account.me()).is_owner
  })
}

test "disabling the front desk leaves an invitation working" with scenarios {
  play(() => {
    (pat, (_, ann_id)) = (signed_in("owner"), invited("ann"))
    code = send_invitation(pat, "dee", :front_desk)
    pat.send(Server.people.set_disabled(ann_id, true))
    accept(code)
    expect signed_in("dee").send(Server.account.me()).name == "dee"
  })
}
