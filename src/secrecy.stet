// Proves that no reply gives away how someone else has voted, or that a draft exists. Nothing calls
// this code. Each proof makes a reply, changes the secret, and makes the reply again.
import calls { CallError, Seen }
import error
import server/backend { Now, Tx, User }
import server/private_rows { Private }
import ../share/runoff { Ranking }
import ./access
import ./ballots
import ./elections { Overview }
import ./record
import ./roles { Role }
import ./state { Ballot, State }

type Reply<T> = sent(T) | refused(CallError) | failed(error.Error)

fn reply<T>(call: fn() -> T fails CallError | error.Error) -> Reply<T> {
  :sent(call() catch e {
    return match e {
      CallError(refusal) => :refused(refusal)
      error.Error(failure) => :failed(failure)
    }
  })
}

// Each query about one election. Add a case for each new one.
pub type Query = overview | own_ballot | entries | voters | check_employers(List<Text>)

type Answer =
  | overview(Overview)
  | own_ballot(Ranking)
  | entries(List<record.Entry>)
  | voters(List<Text>?)
  | check_employers(())

fn ask(asked: Query, user: User, db: State, now: Now, id: Text) -> Reply<Answer> {
  reply(() => match asked {
    :overview => Answer.overview(elections.one(user, db, now, id))
    :own_ballot => Answer.own_ballot(ballots.mine(user, db, id))
    :entries => Answer.entries(record.entries(user, db, id))
    :voters => Answer.voters(record.voters(user, db, id))
    :check_employers(names) => Answer.check_employers(record.check_employers(user, db, id, names))
  })
}

// Whatever another member's ballot says, the user reads the same, even if they're an admin.
pub fn ballot_changes_no_query(
  edit db: State,
  user: User,
  now: Now,
  asked: Query,
  id: Text,
  secret: (Text, Text),
  other_ballot: Private<Ballot>,
) -> ProofOnly<Bool> fails nothing {
  claim result

  if secret.1 == user.id or not db.ballots.has(secret) { return proof_only(true) }
  proof maps_go_by_entries()
  before = ask(asked, user, db, now, id)
  voters = access.voters_in(db.ballots, id)
  db.ballots.put(secret, other_ballot)
  after = ask(asked, user, db, now, id)
  voters_after = access.voters_in(db.ballots, id)
  proof same_voters(voters, voters_after)
  prove identical(before, after) by { cases asked }
  proof_only(identical(before, after))
}

// The same goes for the list of elections.
pub fn ballot_changes_no_list(
  edit db: State,
  user: User,
  now: Now,
  secret: (Text, Text),
  other_ballot: Private<Ballot>,
) -> ProofOnly<Bool> fails nothing {
  claim result

  if secret.1 == user.id or not db.ballots.has(secret) { return proof_only(true) }
  before = reply(() => elections.list(user, db, now))
  db.ballots.put(secret, other_ballot)
  after = reply(() => elections.list(user, db, now))
  proof_only(identical(before, after))
}

// Nor can they find out by casting a ballot, or taking one back, with a guess.
pub fn ballot_changes_no_refusal(
  edit db: State,
  user: User,
  edit tx: Tx,
  id: Text,
  seen: Seen<Ranking>,
  ranking: Ranking?,
  secret: (Text, Text),
  other_ballot: Private<Ballot>,
) -> ProofOnly<Bool> fails nothing {
  claim result

  if secret.1 == user.id or not db.ballots.has(secret) { return proof_only(true) }
  before = vote(user, db, edit tx, id, seen, ranking)
  db.ballots.put(secret, other_ballot)
  after = vote(user, db, edit tx, id, seen, ranking)
  proof_only(identical(before, after))
}

fn vote(
  user: User,
  db: State,
  edit tx: Tx,
  id: Text,
  seen: Seen<Ranking>,
  ranking: Ranking?,
) -> Reply<()> {
  var trial = copy db

  // allow(lost-edit): only the reply matters here.
  reply(() => match ranking {
    some(choices) => ballots.cast(user, edit trial, edit tx, id, seen, choices)
    none => ballots.take_back(user, edit trial, edit tx, id, seen)
  })
}

// The record reads the same whether or not a member has voted.
pub fn voting_changes_no_entry(
  edit db: State,
  user: User,
  id: Text,
  secret: (Text, Text),
) -> ProofOnly<Bool> fails nothing {
  claim result

  proof maps_go_by_entries()
  before = reply(() => record.entries(user, db, id))
  db.ballots.remove(secret)
  after = reply(() => record.entries(user, db, id))
  proof_only(identical(before, after))
}

// To anyone below a secretary, a draft is the same as no election at all.
pub fn draft_changes_no_query(
  edit db: State,
  user: User,
  now: Now,
  asked: Query,
  id: Text,
  draft_id: Text,
) -> ProofOnly<Bool> fails nothing {
  claim result

  is_draft = db.elections.get(draft_id)?.stage == :draft
  if user.role >= Role.secretary.rank() or not is_draft { return proof_only(true) }
  before = ask(asked, user, db, now, id)
  db.elections.remove(draft_id)
  after = ask(asked, user, db, now, id)
  proof_only(identical(before, after))
}

// A proof can't tell that two walks of a table agree, so this goes by what `voters_in` claims.
proof fn same_voters(a: [Text], b: [Text]) {
  require a.strictly_sorted((x, y) => x < y), b.strictly_sorted((x, y) => x < y)
  require every member_id: Text { a.has(member_id) == b.has(member_id) }
  claim identical(a, b)

  // Each has the other's members, and there's only one order to sort those in.
  prove every member_id in a { b.has(member_id) }
  prove every member_id in b { a.has(member_id) }

  same_members_sorted(a, b, (x, y) => x < y)
}
