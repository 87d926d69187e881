// An invitation works only while the lead who last sent it is still an active lead.
import calls { Seen }
import tasks
import test_tabs { css, in_row }
import server/scenarios { TestClient, anonymous, checkpoint, kill, start, wait }
import ./account { mailed_code, signed_in }
import ./boats
import ./harbor { Harbor, add_boat }
import ./main { play }
import ./people { id_of, invited }
import ./reset
import ./roles { Role }

with scenarios

// Returns the code in the link that they're mailed.
fn invite(lead: TestClient, name: Str, role: Role) -> Text {
  since = checkpoint()
  lead.send(Server.people.invite(name, "{name.lower_ascii()}@example.com", role))
  mailed_code(name, since)
}

fn link_works(code: Str) -> Bool {
  anonymous().post_call(Server.reset.set_password(code, "a-password")).status() < 300
}

fn reset_works(name: Str) -> Bool {
  wait(11m)  // Nothing is mailed within ten minutes of the last code.
  (address, since) = ("{name.lower_ascii()}@example.com", checkpoint())
  anonymous().send(Server.reset.send_link(address))
  wait(20s)
  not since.outgoing_calls("MAIL {address}").is_empty() and link_works(mailed_code(name, since))
}

test "a lead who is disabled or demoted can't get back in by an invitation that they sent" {
  is_demoted = each(false, true)
  play(() => {
    (first, (cy, cy_id)) = (signed_in("lead"), invited("Cy", :lead))
    (old_link, _) = (invite(cy, "Di", :lead), invite(first, "Fay", :liaison))
    expect link_works(invite(cy, "Ed", :liaison))
    if is_demoted {
      first.send(Server.people.set_role(cy_id, :liaison))
    } else {
      first.send(Server.people.set_disabled(cy_id, true))
    }

    expect not link_works(old_link) and not reset_works("Di")
    expect signed_in("Ed").send(Server.account.me()).role is :liaison and reset_works("Fay")

    new_link = invite(first, "Di", :lead)
    expect not link_works(old_link) and link_works(new_link)
    expect signed_in("Di").send(Server.account.me()).role is :lead
  })
}

test "someone whose invitation has ended stays under Team, with their boats" with test_tabs {
  play(() => {
    (Harbor { lead, ann, minch, .. }, (cy, _)) = (Harbor(), invited("Cy", :lead))
    _ = invite(cy, "Di", :liaison)
    _ = add_boat(ann, "Tern", "Ivor", [(minch, 1.0)])
    cy.send(Server.boats.hand_over(Seen.of(cy.send(Server.boats.list())), id_of(cy, "Di")))
    tab = lead.open_tab("/team")
    tab.click("Disable cy@example.com")
    expect tab.texts(in_row("Di", css(".badge"))) == ["Invitation ended"]
    expect not tab.is_visible("Enable di@example.com")

    since = checkpoint()
    tab.click("Invite someone")
    tab.type("Their name", "Di")
    tab.type("Their email", each("di@example.com", "Di@Example.com"))
    tab.click("Invite")
    expect tab.texts(in_row("Di", css(".badge"))) == ["Invited"]
      and link_works(mailed_code("Di", since))
    expect signed_in("Di").send(Server.boats.list()).map(row => row.name) == ["Tern"]
  })
}

test "an invitation that races with its sender's removal is refused or ended" {
  is_demoted = each(false, true)
  play(() => {
    (first, (cy, cy_id)) = (signed_in("lead"), invited("Cy", :lead))
    simulate(only: [], () => {
      replies = tasks.map_index(2, i => if i == 0 {
        cy.post_call(Server.people.invite("Di", "di@example.com", :lead))
      } else if is_demoted {
        first.post_call(Server.people.set_role(cy_id, :liaison))
      } else {
        first.post_call(Server.people.set_disabled(cy_id, true))
      })

      expect replies[0].status() < 500 and replies[1].status() < 300
      expect not reset_works("Di")
    })
  })
}

// ## Any order of changes

type Sender = cy | fay

type Step =
  | invite(Sender, Role)
  | set_role(Sender, Role)
  | set_disabled(Sender, Bool)
  | set_guest_disabled(Bool)
  | crash

type Steps = List<Step> where it.size <= 7

// Di is the guest. `sender` is none once her invitation has ended.
data Model {
  sender: Sender? = :cy,
  demoted: Set<Sender> = Set(),
  disabled: Set<Sender> = Set(),
  is_guest_disabled: Bool = false,
  was_guest_disabled: Bool = false,  // That spoils her link for good, even if she's enabled.
  links: List<Text>,
}

fn Model.is_active_lead(self, who: Sender) -> Bool {
  not @demoted.has(who) and not @disabled.has(who)
}

fn take_step(edit model: Model, first: TestClient, step: Step) {
  match step {
    :invite(who, role) => {
      is_barred = model.is_guest_disabled and model.sender is not none
      if is_barred or not model.is_active_lead(who) { return }
      model.links.push(invite(signed_in(who.name), "Di", role))
      (model.sender, model.is_guest_disabled, model.was_guest_disabled) = (who, false, false)
    }
    :set_role(who, role) => {
      first.send(Server.people.set_role(id_of(first, who.name), role))
      _ = if role is :lead { model.demoted.swap_remove(who) } else { model.demoted.add(who) }
    }
    :set_disabled(who, is_disabled) => {
      first.send(Server.people.set_disabled(id_of(first, who.name), is_disabled))
      _ = if is_disabled { model.disabled.add(who) } else { model.disabled.swap_remove(who) }
    }
    :set_guest_disabled(is_disabled) => {
      reply = first.post_call(Server.people.set_disabled(id_of(first, "Di"), is_disabled))
      expect reply.status() / 100 == if is_disabled or model.sender is not none { 2 } else { 4 }
      model.is_guest_disabled = is_disabled
      if is_disabled { model.was_guest_disabled = true }
    }
    :crash => {
      kill()
      start([])
    }
  }

  if model.sender is some(who) and not model.is_active_lead(who) { model.sender = none }
}

test "someone gets in just when whoever last invited them has been an active lead ever since" (
  role: Role,
  steps: Steps,
) {
  set_time_limit(2m)
  play(() => {
    (first, (cy, _), _) = (signed_in("lead"), invited("cy", :lead), invited("fay", :lead))
    var model = Model { links: [invite(cy, "Di", role)] }
    for step in steps { take_step(edit model, first, step) }
    gets_in = model.links.any(code => link_works(code)) or reset_works("Di")
    expect gets_in == (model.sender is not none and not model.was_guest_disabled)
  })
}
