// The families in a scene, and what's done to their people.
import calls { Edit, Seen }
import server/scenarios { TestClient }
import ../../share/roles { Role }
import ../access { Person }
import ../account
import ../family
import ../joining
import ../password_help
import ./accounts { joined, joined_by_email, signed_in }

pub data Relative { client: TestClient, id: Text }

// Ann and Bo are the parents, and Cy and Di are the children.
pub data Parks { ann: Relative, bo: Relative, cy: Relative, di: Relative }

pub fn the_parks() -> Parks {
  ann = founder("Ann")
  Parks {
    bo: relative(ann, "Bo", :parent),
    cy: relative(ann, "Cy", :child),
    di: relative(ann, "Di", :child),
    ann,
  }
}

pub fn founder(name: Str, family_name: Str = "The Parks") -> Relative {
  client = joined(name)
  client.send(Server.joining.start_family(family_name))
  Relative { id: client.send(Server.family.overview()).my_id, client }
}

pub fn code_of(parent: Relative) -> Text {
  parent.client.send(Server.family.overview()).code else panic("they aren't a parent")
}

// Their username is their name. If they join by email, their address is NAME@example.com.
pub fn asked_to_join(parent: Relative, name: Str, by_email: Bool = false) -> Relative {
  client = if by_email { joined_by_email(name) } else { joined(name) }
  client.send(Server.joining.ask_to_join(code_of(parent)))
  people = parent.client.send(Server.family.overview()).people
  Relative { client, id: people.first_where(it => it.name == name)?.id else panic("not listed") }
}

pub fn relative(parent: Relative, name: Str, role: Role) -> Relative {
  newcomer = asked_to_join(parent, name)
  give_role(parent, newcomer, role)
  newcomer
}

pub fn give_role(parent: Relative, other: Relative, role: Role) {
  parent.client.send(Server.family.set_role(Seen.of(listed(parent, other.id)), role))
}

pub fn listed(viewer: Relative, id: Str) -> Person {
  people = viewer.client.send(Server.family.overview()).people
  people.first_where(it => it.id == id) else panic("not listed")
}

pub fn rename(person: Relative, name: Str) {
  current = person.client.send(Server.account.my_name())
  _ = person.client.send(Server.account.rename(Edit.of(current, name)))
}

// ## A password that a parent sets

pub const parents_password = "first-try-123"
pub const own_password = "my-own-secret"

pub fn help(parent: Relative, other: Relative, password: Str = "a-password") {
  parent.client.send(Server.password_help.set_password(other.id, password, parents_password))
}

pub fn by_parents_password(helped: Relative, username: Str) -> Relative {
  Relative { client: signed_in(username, parents_password), id: helped.id }
}

// Signs in with the password that a parent set, and chooses another.
pub fn signed_in_again(helped: Relative, username: Str) -> Relative {
  client = signed_in(username, parents_password)
  reply = client.post_call(Server.password_help.choose_password(own_password))
  Relative { client: client.with_login(reply), id: helped.id }
}
