import tasks
import test_tabs { css, open_tab }
import server/scenarios { TestClient, anonymous, checkpoint, wait }
import ./account { mailed_code, signed_in }
import ./main { play }
import ./people
import ./reset
import ./roles { Role }

// Returns someone whom the owner has invited, and their account's id.
pub fn invited(name: Str, role: Role = :front_desk) -> (TestClient, Text) {
  owner = signed_in("owner")
  accept(send_invitation(owner, name, role))
  (signed_in(name), id_of(owner, name))
}

// Returns the code in their link.
fn send_invitation(owner: TestClient, name: Str, role: Role) -> Text {
  since = checkpoint()
  owner.send(Server.people.invite(name, "{name}@example.com", role))
  mailed_code(name, since)
}

fn accept(code: Str) {
  anonymous().send(Server.reset.set_password(code, "a-password"))
}

fn id_of(owner: TestClient, name: Str) -> Text {
  everyone = owner.send(Server.people.list())
  copy (everyone.first_where(it => it.email == "{name}@example.com") else panic("not listed")).id
}

test "an owner invites another, demotes them, and disables them" with scenarios, test_tabs {
  play(() => {
    (office, since) = (signed_in("owner").open_tab("/account"), checkpoint())
    office.click("Team")
    office.type("Their name", "ann")
    office.type("Their email", "ann@example.com")
    office.type("Their role", "Owner")
    office.click("Invite")
    anonymous().send(Server.reset.set_password(mailed_code("ann", since), "a-password"))

    ann = signed_in("ann")
    expect ann.send(Server.people.list()).size == 2
    office.click("Make ann@example.com front desk")
    expect ann.send(Server.people.list()) fails e and e.kind is :forbidden
    office.click("Disable ann@example.com")
    expect ann.send(Server.people.list()) fails e and e.kind is :signed_out
  })
}

test "the front desk can't invite anyone, give a role or disable an account" with scenarios {
  play(() => {
    ((ann, _), _) = (invited("ann"), invited("bo"))
    for role in Role.all {
      expect ann.send(Server.people.invite("cy", "cy@example.com", role)) fails e
        and e.kind is :forbidden
    }

    for person in signed_in("owner").send(Server.people.list()) {
      expect ann.send(Server.people.set_role(person.id, :owner)) fails e and e.kind is :forbidden
      expect ann.send(Server.people.set_disabled(person.id, true)) fails e and e.kind is :forbidden
    }
  })
}

test "an owner can disable another, even the first, but not themselves" with scenarios {
  play(() => {
    ((ann, ann_id), first) = (invited("ann", :owner), signed_in("owner"))
    _ = ann.send(Server.people.set_disabled(id_of(ann, "owner"), true))
    expect first.send(Server.people.list()) fails e and e.kind is :signed_out
    expect ann.send(Server.people.set_disabled(ann_id, true)) fails e and e.kind is :forbidden
  })
}

// ## Invitations that are waiting when an owner goes

test "disabling or demoting an owner withdraws every invitation, for good"
    with scenarios, test_tabs {
  (button, undo) = each(
    ("Disable bob@example.com", "Enable bob@example.com"),
    ("Make bob@example.com front desk", "Make bob@example.com owner"),
  )
  play(() => {
    (pat, (bob, _)) = (signed_in("owner"), invited("bob", :owner))
    codes = [send_invitation(bob, "rob", :owner), send_invitation(pat, "dee", :front_desk)]
    team = pat.open_tab("/people")
    for pressed in [button, undo] {
      team.click(pressed)
      expect team.texts(css(".withdrawn li"))
        == ["rob · Owner · rob@example.com", "dee · Front desk · dee@example.com"]
      for code in codes { expect accept(code) fails e and e.code == "bad-link" }
      expect team.texts(css(".list small")).map(it => Text(it.cut_last(' ').1 else ""))
        == ["owner@example.com", "bob@example.com"]

      since = checkpoint()
      for name in ["rob", "dee"] {
        anonymous().send(Server.reset.send_link("{name}@example.com"))
      }

      wait(30s)
      expect since.outgoing_calls("MAIL").is_empty()
    }

    new_code = send_invitation(pat, "dee", :front_desk)
    expect accept(codes[1]) fails e and e.code == "bad-link"
    accept(new_code)
    expect not signed_in("dee").send(Server.account.me()).is_owner
  })
}

test "Team says whose were withdrawn until that's dismissed, even if the reply was lost"
    with scenarios, test_tabs {
  play(() => {
    (pat, (bob, _)) = (signed_in("owner"), invited("bob", :owner))
    _ = send_invitation(bob, "rob", :owner)
    team = pat.open_tab("/people")
    team.set_network(:lost_reply(1))
    team.click("Disable bob@example.com")
    wait(10s)
    expect team.is_focused(css(".withdrawn"))
    team.click("Settings")
    team.click("Team")
    expect team.texts(css(".withdrawn li")) == ["rob · Owner · rob@example.com"]
    team.click("Dismiss")
    expect team.count(css(".withdrawn")) == 0
  })
}

test "disabling the front desk leaves an invitation working" with scenarios {
  play(() => {
    (pat, (_, ann_id)) = (signed_in("owner"), invited("ann"))
    code = send_invitation(pat, "dee", :front_desk)
    _ = pat.send(Server.people.set_disabled(ann_id, true))
    accept(code)
    expect signed_in("dee").send(Server.account.me()).name == "dee"
  })
}

test "an owner who is disabled while inviting, or while a link is used, leaves none waiting"
    with scenarios {
  play(() => {
    (pat, (bob, bob_id)) = (signed_in("owner"), invited("bob", :owner))
    code = send_invitation(bob, "rob", :owner)
    first = each(0..3)
    _ = tasks.map_index(3, i => match (first + i) % 3 {
      0 => pat.post_call(Server.people.set_disabled(bob_id, true))
      1 => bob.post_call(Server.people.invite("bert", "bert@example.com", :owner))
      else => anonymous().post_call(Server.reset.set_password(code, "a-password"))
    })

    team = pat.send(Server.people.list())
    expect not team.any(it => it.is_invited)
    signing_in = anonymous().post_call(Server.account.sign_in("rob@example.com", "a-password"))
    expect (signing_in.status() == 200) == team.any(it => it.name == "rob")
  })
}

// ## Drawn changes to the team, beside a plain list

data Account { role: Role, has_accepted: Bool, is_disabled: Bool }
data Colleague { name: Text, id: Text, code: Text, account: Account }
data TeamModel { colleagues: List<Colleague> = [], withdrawn: List<Colleague> = [] }

type AccountChange = disable | enable | demote | promote
type Place = Int where 0 <= it <= 5
type TeamStep = add(Account) | change(Place, AccountChange)
type TeamSteps = List<TeamStep> where 4 <= it.size <= 10

test "invitations are withdrawn just when the team loses an owner who could sign in" (
  steps: TeamSteps,
) with scenarios {
  set_time_limit(5m)
  play(() => {
    pat = signed_in("owner")
    var model = TeamModel {}
    opening: List<TeamStep> = [
      :add(Account { role: :owner, has_accepted: true, is_disabled: false }),
      :add(Account { role: :owner, has_accepted: false, is_disabled: false }),
    ]
    for number, step in opening + steps {
      match step {
        :add(added) => model.add(pat, "person{number}", added)
        :change(place, change) => model.change(pat, place % model.colleagues.size, change)
      }

      listed = pat.send(Server.people.list()).filter(it => it.may_change)
      expect listed.map(it => it.id) == model.colleagues.map(it => it.id)
      expect listed.map(account_of) == model.colleagues.map(it => it.account)
      for gone in model.withdrawn { expect accept(gone.code) fails e and e.code == "bad-link" }
    }
  })
}

fn TeamModel.add(edit self, pat: TestClient, name: Str, added: Account) {
  code = send_invitation(pat, name, added.role)
  if added.has_accepted { accept(code) }
  enabled = Account { ..added, is_disabled: false }
  @colleagues.push(Colleague { name, id: id_of(pat, name), code, account: enabled })
  if added.is_disabled { @change(pat, @colleagues.size - 1, :disable) }
}

fn TeamModel.change(edit self, pat: TestClient, place: Int, change: AccountChange) {
  owners_before = @working_owners()
  edit changed = @colleagues[place]
  told = match change {
    :disable | :enable => {
      changed.account.is_disabled = change is :disable
      pat.send(Server.people.set_disabled(changed.id, changed.account.is_disabled))
    }
    :demote | :promote => {
      changed.account.role = if change is :promote { :owner } else { :front_desk }
      pat.send(Server.people.set_role(changed.id, changed.account.role))
    }
  }

  if @working_owners() < owners_before {
    waiting = @colleagues.filter(it => not it.account.has_accepted)
    expect told.map(it => it.name) == waiting.map(it => it.name)
    @withdrawn += waiting
    @colleagues.retain(it => it.account.has_accepted)
  } else {
    expect told.is_empty()
  }
}

fn TeamModel.working_owners(self) -> Int {
  @colleagues.count(
    it => it.account == Account { role: :owner, has_accepted: true, is_disabled: false }
  )
}

fn account_of(person: Person) -> Account {
  Account {
    role: person.role,
    has_accepted: not person.is_invited,
    is_disabled: person.is_disabled,
  }
}
