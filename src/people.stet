// What a lead does to other people's accounts. Leads can demote or disable each other, but nobody
// can change their own account, so a lead is always left.
//
// Nothing here sets a password or an address, since whoever can do that can sign in as anyone, and
// read what's private to them. People choose their own passwords, by a link that's mailed to them.
import calls { Edit }
import fields
import server/backend { After, Staff, Tx }
import server/members
import server/password_reset
import ../share/names { Name }
import ./account
import ./account_mail
import ./roles { Role }
import ./state { database, State }

// If the role went to whoever joined first, a stranger could take over a new server. If no lead
// can sign in, a new ADMIN_EMAIL adds another, who can then disable the old ones.
pub fn add_first_lead() {
  members.add_admin_from_env_with(
    "ADMIN_EMAIL",
    "ADMIN_PASSWORD",
    database,
    Role.lead.rank(),
    (draft, lead) => { draft.state.names.insert(lead.id, "Lead") },
  )
}

pub data Person {
  key id: Text,
  name: Text,
  email: Text,
  role: Role,
  is_invited: Bool,
  has_invitation_ended: Bool,
  is_disabled: Bool,
  may_change: Bool,
}

pub Person is fields.Fields

export query list(lead: Staff) -> List<Person> {
  database.members().list().items.map(member => Person {
    id: member.id,
    name: account.name_of(database.state(), member.id),
    email: member.name,
    role: roles.with_rank(member.role),
    is_invited: member.invited,
    has_invitation_ended: has_invitation_ended(database.state(), member.id),
    is_disabled: member.disabled,
    may_change: member.id != lead.id,
  })
}

// Adds a member, and mails them a link. Until they've used it, inviting them again sends a new one.
// Checking the mail settings needs a port, which a transaction can't use. So this returns `After`,
// and Invitation's `save` is the transaction.
export mutation invite(_: Staff, name: Name, email: Text, role: Role) -> After<Invitation, ()> {
  account_mail.check_can_send()
  After(Invitation { name, email, role })
}

data Invitation { name: Name, email: Text, role: Role }

Invitation is backend.Change {
  fn save(self, lead: Staff, edit db: State, edit tx: Tx) {
    if tx.members.by_name(@email) is some(earlier) and has_invitation_ended(db, earlier.id) {
      members.enable(edit tx, earlier.id, members.as_staff(lead), database)
    }

    member = password_reset.invite(edit tx, @email, members.as_staff(lead), database)
    members.set_role(edit tx, member.id, @role.rank(), members.as_staff(lead), database)
    db.names.put(member.id, @name)
    db.invitations.put(member.id, :open(lead.id))
  }
}

// Removes someone who hasn't accepted, which ends their link and frees their address.
export mutation withdraw(lead: Staff, edit db: State, edit tx: Tx, id: Text) {
  if db.boats.count_by(it => it.liaison, id) > 0 {
    fail calls.invalid("They've been given boats. Hand those to someone else first.")
  }

  members.withdraw_invitation(edit tx, id, members.as_staff(lead), database)
  db.names.remove(id)
  db.invitations.remove(id)
}

// The first lead starts with no name of their own. A liaison keeps the one that they were invited
// by, since the history goes by it.
export mutation set_my_name(lead: Staff, edit db: State, change: Edit<Name>) -> Name {
  name = change.over(account.own_name(db, lead.id))
  db.names.put(lead.id, name)
  name
}

export mutation set_role(lead: Staff, edit db: State, edit tx: Tx, id: Text, role: Role) {
  members.set_role(edit tx, id, role.rank(), members.as_staff(lead), database)
  if role is not :lead { end_invitations_from(lead, edit db, edit tx, id) }
}

// For someone who has left. They're signed out and can't sign in, and their rows stay.
export mutation set_disabled(
  lead: Staff,
  edit db: State,
  edit tx: Tx,
  id: Text,
  is_disabled: Bool,
) {
  if is_disabled {
    members.disable(edit tx, id, members.as_staff(lead), database)
    end_invitations_from(lead, edit db, edit tx, id)
  } else if has_invitation_ended(db, id) {
    fail calls.invalid("Their invitation has ended. Invite them again.")
  } else {
    members.enable(edit tx, id, members.as_staff(lead), database)
  }
}

// Disabling someone ends their link, and keeps a password reset from mailing them another.
fn end_invitations_from(lead: Staff, edit db: State, edit tx: Tx, sender_id: Str) {
  for (id, status) in db.invitations.all().to_list() {
    if status != :open(sender_id) { continue }
    members.disable(edit tx, id, members.as_staff(lead), database)
    db.invitations.put(id, :ended)
  }
}

fn has_invitation_ended(db: State, id: Str) -> Bool { db.invitations.get(id) is some(:ended) }
