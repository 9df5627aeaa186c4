import test_tabs { open_tab }
import server/scenarios { anonymous, checkpoint }
import ./helpers/mailboxes { mailed_code }
import ./helpers/sales { started_sale }
import ./helpers/users { id_of, invited, joined, sign_in_by_form, signed_in }
import ./main { play }
import ./people
import ./reset
import ./roles { Role }

test "an admin invites someone as staff, demotes them, and disables them"
    with scenarios, test_tabs {
  play(() => {
    (office, since) = (signed_in("admin").open_tab("/account"), checkpoint())
    office.click("People")
    office.type("Their name", "ann")
    office.type("Their email", "ann@example.com")
    office.type("Their role", "auctioneer")
    office.click("Invite")
    anonymous().send(Server.reset.set_password(mailed_code("ann", since), "a-password"))

    ann = signed_in("ann")
    expect ann.send(Server.people.list()).size == 2
    office.click("Make ann@example.com buyer")
    expect ann.send(Server.people.list()) fails e and e.kind is :forbidden
    office.click("Disable ann@example.com")
    expect ann.send(Server.people.list()) fails e and e.kind is :signed_out
  })
}

test "a buyer who is disabled can't sign in until they're enabled" with scenarios, test_tabs {
  play(() => {
    _ = joined("bo")
    (office, bo) = (signed_in("admin").open_tab("/people"), open_tab("/"))
    office.click("Disable bo@example.com")
    sign_in_by_form(bo, "bo", "a-password")
    expect bo.is_visible("That account has been disabled.") and not bo.is_visible("Sign out")
    office.click("Enable bo@example.com")
    sign_in_by_form(bo, "bo", "a-password")
    expect bo.is_visible("Sign out")
  })
}

test "staff can't give a role, or change their equals or an admin" with scenarios {
  play(() => {
    ((ann, _), _) = (invited("ann", :auctioneer), invited("bo", :auctioneer))
    inviting = Server.people.invite("cy", "cy@example.com", :auctioneer)
    expect ann.send(inviting) fails e and e.kind is :forbidden
    for person in ann.send(Server.people.list()) {
      expect ann.send(Server.people.set_disabled(person.id, true)) fails e and e.kind is :forbidden
    }
  })
}

test "an admin can disable another, even the first, but not themselves" with scenarios {
  play(() => {
    ((ann, ann_id), first) = (invited("ann", :admin), signed_in("admin"))
    ann.send(Server.people.set_disabled(id_of(ann, "admin"), true))
    expect first.send(Server.people.list()) fails e and e.kind is :signed_out
    expect ann.send(Server.people.set_disabled(ann_id, true)) fails e and e.kind is :forbidden
  })
}

test "a buyer who is given a role can't lock their rivals out, or look them up"
    with scenarios, test_tabs {
  play(() => {
    sale = started_sale()
    (ann_id, bo_id) = (id_of(sale.office, "ann"), id_of(sale.office, "bo"))
    sale.office.send(Server.people.set_role(ann_id, each(Role.auctioneer, Role.admin)))
    refusal = "You entered an auction as a buyer, so you can't manage people until it has finished."
    expect sale.ann.send(Server.people.set_disabled(bo_id, true)) fails e and e.message == refusal
    expect sale.ann.open_tab("/people").is_visible(refusal)

    sale.play_round(1, 800, 600, 300)
    expect sale.ann.send(Server.people.set_disabled(bo_id, true)) fails e and e.message == refusal
    sale.open(2, 11)
    sale.play_round(2, 500, 300, 200)
    sale.ann.send(Server.people.set_disabled(bo_id, true))
  })
}

test "an invitation can be withdrawn by a higher rank, but only until it's accepted"
    with scenarios {
  play(() => {
    (admin, (clerk, _), (_, ann_id)) =
      (signed_in("admin"), invited("clerk", :auctioneer), invited("ann"))
    since = checkpoint()
    admin.send(Server.people.invite("bo", "bo@example.com", :buyer))
    admin.send(Server.people.invite("boss", "boss@example.com", :admin))
    expect clerk.send(Server.people.withdraw(ann_id)) fails e and e.code == "in_use"
    expect clerk.send(Server.people.withdraw(id_of(admin, "boss"))) fails e and e.kind is :forbidden

    code = mailed_code("bo", since)
    clerk.send(Server.people.withdraw(id_of(admin, "bo")))
    expect anonymous().send(Server.reset.set_password(code, "a-password")) fails e
      and e.code == "bad-link"
    expect admin.send(Server.people.list()).map(it => it.name) == ["Admin", "clerk", "ann", "boss"]
  })
}
