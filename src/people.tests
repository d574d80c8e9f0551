import tasks
import test_tabs { open_tab }
import server/scenarios { checkpoint }
import ./helpers { accept, id_of, invited, mailed_code, signed_in }
import ./main { play }
import ./people

test "the manager invites a rider, makes them a customer, and disables them"
    with scenarios, test_tabs {
  play(() => {
    (office, since) = (signed_in("manager").open_tab("/account"), checkpoint())
    office.click("People")
    office.click("Invite someone")
    office.type("Their name", "ann")
    office.type("Their email", "ann@example.com")
    office.type("Their role", "rider")
    office.click("Invite")
    expect accept(mailed_code("ann", since))

    ann = signed_in("ann")
    expect ann.send(Server.account.me()).role is :rider
    office.click("Manage ann@example.com")
    office.click("Make them a customer")
    expect ann.send(Server.account.me()).role is :customer
    office.click("Disable")
    expect ann.send(Server.account.me()) fails e and e.kind is :signed_out
  })
}

test "a rider can't list people, give a role or disable anyone" with scenarios {
  play(() => {
    ((ann, ann_id), (_, bo_id)) = (invited("ann", :rider), invited("bo"))
    expect ann.send(Server.people.list()) fails e and e.kind is :forbidden
    inviting = Server.people.invite("cy", "cy@example.com", :rider)
    expect ann.send(inviting) fails e and e.kind is :forbidden
    for id in [ann_id, bo_id] {
      expect ann.send(Server.people.set_role(id, :manager)) fails e and e.kind is :forbidden
      expect ann.send(Server.people.set_disabled(id, true)) fails e and e.kind is :forbidden
    }
  })
}

test "a manager can disable another, even the first, but not themselves" with scenarios {
  play(() => {
    ((ann, ann_id), first) = (invited("ann", :manager), signed_in("manager"))
    ann.send(Server.people.set_disabled(id_of(ann, "manager"), true))
    expect first.send(Server.people.list()) fails e and e.kind is :signed_out
    expect ann.send(Server.people.set_disabled(ann_id, true)) fails e and e.kind is :forbidden
  })
}

test "when two managers remove each other at once, one of them is left" with scenarios {
  play(() => {
    ((ann, ann_id), (bo, bo_id)) = (invited("ann", :manager), invited("bo", :manager))
    managers = [ann, bo]
    attempts = [Server.people.set_role(bo_id, :customer), Server.people.set_disabled(ann_id, true)]
    simulate(only: [], () => {
      replies = tasks.map_index(2, i => managers[i].post_call(attempts[i]))
      expect replies.count(reply => reply.status() == 200) == 1
    })
  })
}
