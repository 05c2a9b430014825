// What an entry in the record can say, and how to read it.
import ./changes { Change }
import ./council { Employer }
import ./groups { OwnerChange }
import ./renamed_council { Rename }

// What a secretary has done, as it's saved and sent. A candidate is given by their number, and an
// employer by its name. Several cases can hold the same change, so read those through `facts`.
pub type Event =
  | opened(deadline: Moment?)
  | moved_deadline(deadline: Moment?)
  | closed
  | resigned(candidate: Int, seat: Int)
  | withdrew(candidate: Int)
  | changed_employer(candidate: Int, from: Text?, to: Text?)
  // The candidate resigned, and another member joined their employer before the recount.
  | made_room(candidate: Int, seat: Int, joiner: Int, from: Text?, to: Text?)
  // The entry's `voter` says who.
  | gained_vote
  | lost_vote
  // These were made as one step, before the recount. A change of owner by itself is one too.
  | changed_together(List<Change>)
  | renamed(Rename)

// A resignation, or a change of employer or of owner, whichever event it was saved in.
pub type Fact =
  | resigned(candidate: Int, seat: Int)
  | changed_employer(candidate: Int, from: Mention?, to: Mention?)
  | changed_owner(OwnerChange)

// An employer as an entry has it. Only a step saves the key.
pub data Mention { name: Text, match_key: Text? }

pub fn Event.facts(self) -> List<Fact> {
  match self {
    :resigned(number, seat) => [:resigned(number, seat)]
    :changed_employer(number, from, to) => [:changed_employer(number, by_name(from), by_name(to))]
    :made_room(number, seat, joiner, from, to) => [
      :resigned(number, seat),
      :changed_employer(joiner, by_name(from), by_name(to)),
    ]
    :changed_together(step) => step.map(fact_in)
    :opened(_) | :moved_deadline(_) | :closed | :withdrew(_) | :gained_vote | :lost_vote => []
    :renamed(_) => []
  }
}

// The page lists such an entry's facts one by one, and puts any other's in a sentence.
pub fn Event.is_step_of_several(self) -> Bool { self is :changed_together(step) and step.size > 1 }

fn fact_in(change: Change) -> Fact {
  match change {
    :resigned(number, seat) => :resigned(number, seat)
    :changed_employer(number, from, to) => :changed_employer(number, in_full(from), in_full(to))
    :changed_owner(it) => :changed_owner(it)
  }
}

fn by_name(name: Text?) -> Mention? { Mention { name: try name, match_key: none } }

fn in_full(employer: Employer?) -> Mention? {
  Mention { name: try employer?.name, match_key: employer?.match_key }
}

pub proof fn facts_leave_out_no_change(step: List<Change>) {
  claim every change in step { Event.changed_together(step).facts().has(fact_in(change)) }
}
