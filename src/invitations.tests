// How an invitation ends: it's withdrawn, it expires, or its sender is removed as a manager.
import calls { ExportCall }
import tasks
import test_tabs { css, open_tab }
import server/scenarios { TestClient, anonymous, checkpoint, kill, start, wait }
import ./helpers { accept, id_of, invite, invited, signed_in }
import ./main { play }
import ./people
import ./reset
import ./roles { Role }
import ./account

with scenarios

fn invitees(manager: TestClient) -> List<Text> {
  manager.send(Server.people.list()).filter(it => it.is_invited).map(it => copy it.name).sorted()
}

type Removal = disabled | made_a_rider | made_a_customer

fn removing(id: Str, removal: Removal) -> ExportCall<()> {
  match removal {
    :disabled => Server.people.set_disabled(id, true)
    :made_a_rider => Server.people.set_role(id, :rider)
    :made_a_customer => Server.people.set_role(id, :customer)
  }
}

test "a removed manager's invitations go for good, and other people's stay" {
  play(() => {
    ((mo, mo_id), (uche, _)) = (invited("mo", :manager), invited("uche", :manager))
    (a, b, c) = (invite(mo, "a", :manager), invite(mo, "b", :rider), invite(uche, "c", :rider))
    expect accept(invite(mo, "d", :rider))

    uche.send(removing(mo_id, each(Removal.disabled, :made_a_rider, :made_a_customer)))
    expect not accept(a) and not accept(b)
    expect invitees(uche) == ["c"] and accept(c)
    expect signed_in("d").send(Server.account.me()).role is :rider

    uche.send(Server.people.set_disabled(mo_id, false))
    uche.send(Server.people.set_role(mo_id, :manager))
    expect not accept(a)
    kill()
    start([])
    expect not accept(a) and invitees(uche) == []
    expect accept(invite(uche, "b", :rider))
  })
}

test "an invitation belongs to whoever sent it last" {
  play(() => {
    ((mo, mo_id), (uche, _)) = (invited("mo", :manager), invited("uche", :manager))
    _ = invite(mo, "a", each(:rider, :manager))
    newer = invite(uche, "a", :rider)
    uche.send(removing(mo_id, :disabled))
    expect accept(newer)
  })
}

test "an invitation is still its sender's after its role is changed" {
  play(() => {
    ((mo, mo_id), (uche, _)) = (invited("mo", :manager), invited("uche", :manager))
    (code, (_, rex_id)) = (invite(mo, "a", :rider), invited("rex", :rider))
    mo.send(Server.people.set_role(id_of(mo, "a"), :manager))
    uche.send(removing(rex_id, :disabled))
    expect invitees(uche) == ["a"]
    uche.send(removing(mo_id, :disabled))
    expect not accept(code)
  })
}

test "no invitation is left by a manager who sends one just as they're removed" {
  play(() => {
    ((mo, mo_id), (uche, _)) = (invited("mo", :manager), invited("uche", :manager))
    managers = [mo, copy uche]
    attempts = [
      Server.people.invite("a", "a@example.com", :manager),
      removing(mo_id, each(Removal.disabled, :made_a_rider)),
    ]
    simulate(only: [], () => {
      replies = tasks.map_index(2, i => managers[i].post_call(attempts[i]))
      expect replies[1].status() == 200 and invitees(uche) == []
    })
  })
}

test "a link that's used just as its sender is removed either comes first or is refused" {
  play(() => {
    ((mo, mo_id), (uche, _)) = (invited("mo", :manager), invited("uche", :manager))
    callers = [anonymous(), copy uche]
    attempts = [
      Server.reset.set_password(invite(mo, "a", :rider), "a-password"),
      removing(mo_id, :disabled),
    ]
    simulate(only: [], () => {
      replies = tasks.map_index(2, i => callers[i].post_call(attempts[i]))
      expect replies[1].status() == 200 and invitees(uche) == []
      expect uche.send(Server.people.list()).any(it => it.name == "a")
        == (replies[0].status() == 200)
    })
  })
}

test "a manager's dialog says what will be withdrawn, and People then stops listing it"
    with test_tabs {
  play(() => {
    ((mo, _), _) = (invited("mo", :manager), invited("rex", :rider))
    _ = invite(mo, "a", :manager)
    office = signed_in("manager").open_tab("/people")
    for name in ["rex", "a"] {
      office.click("Manage {name}@example.com")
      expect not office.has_text(css("dialog"), "withdraws")
      office.click("Done")
    }

    office.click("Manage mo@example.com")
    expect office.has_text(
      css("dialog"),
      "withdraws every invitation of theirs that hasn't been accepted",
    )
    office.click(each("Disable", "Make them a customer"))
    office.click("Done")
    expect not office.is_visible("a@example.com") and office.is_visible("rex@example.com")
  })
}

test "only an invitee's dialog can withdraw an invitation, and People then stops listing them"
    with test_tabs {
  play(() => {
    (manager, _) = (signed_in("manager"), invited("rex", :rider))
    _ = invite(manager, "ann", :rider)
    office = manager.open_tab("/people")
    office.click("Manage rex@example.com")
    expect not office.is_visible("Withdraw the invitation")
    office.click("Done")

    office.click("Manage ann@example.com")
    office.click("Withdraw the invitation")
    expect office.count(css("dialog")) == 0
    expect not office.is_visible("ann@example.com") and office.is_visible("rex@example.com")
  })
}

test "an invitation's link works after six days, and not after eight" with test_tabs {
  play(() => {
    manager = signed_in("manager")
    (early, late) = (invite(manager, "ann", :rider), invite(manager, "bo", :rider))
    wait(24h * 6)
    expect accept(early)
    expect signed_in("ann").send(Server.account.me()).role is :rider

    wait(24h * 2)
    tab = open_tab("/reset#{late}")
    tab.type("Password", "a-password")
    tab.click("Set password")
    expect tab.is_visible("This link has been used or has expired.")
  })
}

// ## Against a plain model

const cast: List<Text> = ["ann", "bo", "cy", "dee", "eve", "fay", "gus", "hal"]

// A u8 chooses among the people, or the links, that the event could apply to.
type Event =
  | invite(by: u8, whom: u8, role: Role)
  | invite_and_accept(by: u8, whom: u8)  // as a manager
  | accept(link: u8)
  | withdraw(by: u8, whom: u8)
  | set_role(by: u8, whom: u8, role: Role)
  | set_disabled(by: u8, whom: u8, is_disabled: Bool)
  | restart

// `sender` is none once they've accepted, and `code` is none once their link has ended.
data Account { role: Role, sender: Text? = none, code: Text? = none, is_disabled: Bool = false }

fn Account.can_manage(self) -> Bool { @role is :manager and @sender is none and not @is_disabled }

// The accounts are by name, and `links` has every code that was ever mailed.
data Model { accounts: Map<Text, Account>, links: List<Text> = [] }

fn Model.managers(self) -> List<Text> { @accounts.keys().filter(it => @accounts[it].can_manage()) }

// Chooses someone whose account, or lack of one, fits, and a manager other than them. The first
// manager isn't in the cast, so there always is one. They come last, as small numbers are
// likeliest.
fn Model.choose(self, by: u8, whom: u8, fits: fn(Account?) -> Bool) -> (Text, Text)? {
  names = cast.filter(it => fits(copy @accounts.get(it)))
  if names.is_empty() { return none }
  name = names[Int(whom) % names.size]
  managers = @managers().filter(it => it != name).reversed()
  (copy managers[Int(by) % managers.size], copy name)
}

fn Model.invite(edit self, by: u8, whom: u8, role: Role) -> Text? {
  (sender, name) =
    try @choose(by, whom, it => it is none or (it?.sender is not none and it?.is_disabled == false))
  code = invite(signed_in(sender), name, role)
  @accounts[name] = Account { role, sender, code }
  @links.push(code)
  code
}

fn Model.accept(edit self, code: Text) {
  owner = @accounts.keys().first_where(name => @accounts[name].code == code)
  expect accept(code) == (owner is not none)
  if owner is some(name) { @accounts[name] = Account { role: @accounts[name].role } }
}

fn Model.play(edit self, event: Event) {
  match event {
    :invite(by, whom, role) => _ = @invite(by, whom, role)
    :invite_and_accept(by, whom) => if @invite(by, whom, :manager) is some(code) { @accept(code) }
    :accept(link) => if not @links.is_empty() { @accept(copy @links[Int(link) % @links.size]) }
    :withdraw(by, whom) => {
      (manager, name) = @choose(by, whom, it => it?.sender is not none) else return
      signed_in(manager).send(Server.people.withdraw(id_of(signed_in(manager), name)))
      @accounts.retain((other, _) => other != name)
    }
    :set_role(by, whom, role) => {
      (manager, name) = @choose(by, whom, it => it is not none) else return
      signed_in(manager).send(Server.people.set_role(id_of(signed_in(manager), name), role))
      @accounts[name].role = role
    }
    :set_disabled(by, whom, is_disabled) => {
      (manager, name) = @choose(by, whom, it => it is not none) else return
      id = id_of(signed_in(manager), name)
      signed_in(manager).send(Server.people.set_disabled(id, is_disabled))
      @accounts[name].is_disabled = is_disabled
      if is_disabled { @accounts[name].code = none }
    }
    :restart => {
      kill()
      start([])
    }
  }

  // Whatever has happened, an invitation lasts only while its sender can manage the shop.
  managers = @managers()
  @accounts.retain((_, it) => it.sender is none or managers.has(it.sender else ""))
}

test "an invitation lasts just as long as its sender is a manager, after any run of events" (
  events: [Event; 40],
) {
  set_time_limit(3m)
  play(() => {
    var model = Model { accounts: Map() }
    model.accounts["manager"] = Account { role: :manager }

    // Each run starts with a manager who has invited another, and ends by disabling that one.
    opening: List<Event> = [
      :invite_and_accept(0, 0), :invite_and_accept(0, 0), :invite(0, 0, :manager),
    ]
    for event in opening + events + [Event.set_disabled(0, 1, true)] {
      model.play(event)
      listed = signed_in("manager").send(Server.people.list())
      expect listed.size == model.accounts.size
      for person in listed {
        account = model.accounts[person.name.lower_ascii()]
        expect (person.role, person.is_invited, person.is_disabled)
          == (account.role, account.sender is not none, account.is_disabled)
      }
    }

    for code in copy model.links { model.accept(code) }
  })
}
