// A person's name, which only their caseworker and the coordinators may see.
//
// access.stet already keeps other people's requests out of a caseworker's statements, but no proof
// can see what a statement returns. So a name is read along with whose it is, and is kept here
// until that has been compared with the caller.
import error
import sql { Row }
import unicode
import ./access { Caseworker }

// A name as it's sent for a request or an account. One that's already saved may be blank, so it's
// never read as this. `is_blank` wouldn't do, since it counts more than Unicode's white space.
pub type Name = Text
  where it.char_count() <= 100 and not unicode.trim(it).is_empty(),
    "has to have 1 to 100 characters, and not only white space"

pub type PrivateName { caseworker_id: Int, name: Text }
pub PrivateName is Row

pub fn PrivateName.shown_to(self, caller: Caseworker) -> Text {
  claim succeeds == (caller.is_coordinator or caller.id == @caseworker_id)
  claim if succeeds { result == @name }

  if not (caller.is_coordinator or caller.id == @caseworker_id) { fail error.not_found() }
  @name
}

type Outcome = shown(Text) | refused(error.Error)

fn outcome(name: PrivateName, caller: Caseworker) -> Outcome {
  :shown(name.shown_to(caller) catch refusal { return :refused(refusal) })
}

// Another caseworker gets the same answer whatever the name is, so a refusal can't give it away.
pub fn keeps_secret(name: PrivateName, other_name: Text, caller: Caseworker) -> ProofOnly<Bool>
    fails nothing {
  claim result

  if caller.is_coordinator or caller.id == name.caseworker_id { return proof_only(true) }
  before = outcome(name, caller)
  after = outcome(PrivateName { ..name, name: other_name }, caller)
  proof_only(identical(before, after))
}
