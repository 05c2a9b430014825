// What an entry in the record can say.
import ./changes { Change }
import ./renamed_council { Rename }

// What a secretary has done. A candidate is given by their number, and an employer by its name.
pub type Event =
  | opened(deadline: Moment?)
  | moved_deadline(deadline: Moment?)
  | closed
  | resigned(candidate: Int, seat: Int)
  | withdrew(candidate: Int)
  | changed_employer(candidate: Int, from: Text?, to: Text?)
  // The candidate resigned, and another member joined their employer before the recount.
  | made_room(candidate: Int, seat: Int, joiner: Int, from: Text?, to: Text?)
  // The entry's `voter` says who.
  | gained_vote
  | lost_vote
  // These were made as one step, before the recount. A change of owner by itself is one too.
  | changed_together(List<Change>)
  | renamed(Rename)
