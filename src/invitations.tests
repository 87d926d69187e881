// An invitation works only while the lead who last sent it is still an active lead.
import server/scenarios { TestClient, anonymous, checkpoint, wait }
import ./account { mailed_code, signed_in }
import ./main { play }
import ./people { invited }
import ./reset
import ./roles { Role }

with scenarios

// Returns the code in the link that they're mailed.
fn invite(lead: TestClient, name: Str, role: Role) -> Text {
  since = checkpoint()
  lead.send(Server.people.invite(name, "{name.lower_ascii()}@example.com", role))
  mailed_code(name, since)
}

fn link_works(code: Str) -> Bool {
  anonymous().post_call(Server.reset.set_password(code, "a-password")).status() < 300
}

fn reset_works(name: Str) -> Bool {
  wait(11m)  // Nothing is mailed within ten minutes of the last code.
  (address, since) = ("{name.lower_ascii()}@example.com", checkpoint())
  anonymous().send(Server.reset.send_link(address))
  wait(20s)
  not since.outgoing_calls("MAIL {address}").is_empty() and link_works(mailed_code(name, since))
}

test "a lead who is disabled or demoted can't get back in by an invitation that they sent" {
  is_demoted = each(false, true)
  play(() => {
    (first, (cy, cy_id)) = (signed_in("lead"), invited("Cy", :lead))
    old_link = invite(cy, "Di", :lead)
    expect link_works(invite(cy, "Ed", :liaison))
    if is_demoted {
      first.send(Server.people.set_role(cy_id, :liaison))
    } else {
      first.send(Server.people.set_disabled(cy_id, true))
    }

    expect not link_works(old_link) and not reset_works("Di")
    expect signed_in("Ed").send(Server.account.me()).role is :liaison

    new_link = invite(first, "Di", :lead)
    expect not link_works(old_link) and link_works(new_link)
    expect signed_in("Di").send(Server.account.me()).role is :lead
  })
}
