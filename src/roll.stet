// Who has a vote. A change to that can decide a seat, so it goes on the record of every election
// that's taking ballots.
import server/backend { Staff, Tx }
import server/members { Members }
import server/store
import ../share/events { Event }
import ./election { Election, Entry, Voter }
import ./roles { Role }
import ./state { database, ElectionIndexes, State }

// An invitation counts, since its holder can accept it and vote with no more help from a secretary.
pub fn has_vote(accounts: Members, id: Str) -> Bool {
  accounts.get(id) is some(account) and account.role >= Role.member.rank() and not account.disabled
}

pub type Change = set_role(Role) | disable | enable | withdraw_invitation

// `State.rules` can't see what an account was before a change, so src/main.stet lets no other code
// make these.
pub fn change_account(staff: Staff, edit db: State, edit tx: Tx, id: Str, change: Change) {
  claim if succeeds { is_on_record(old db, db, (old tx).members, tx, id) }

  had_vote = has_vote(tx.members, id)
  permission = members.as_staff(staff)
  match change {
    :set_role(role) => members.set_role(edit tx, id, role.rank(), permission, database)
    :disable => members.disable(edit tx, id, permission, database)
    :enable => members.enable(edit tx, id, permission, database)
    :withdraw_invitation => members.withdraw_invitation(edit tx, id, permission, database)
  }

  if has_vote(tx.members, id) == had_vote { return }
  event: Event = if had_vote { :lost_vote } else { :gained_vote }
  voter = Voter { id, name: db.names.get(id) else panic("every account is given a name") }
  add_to_open_records(edit db.elections, Entry { ..Entry.of(event, db, tx), voter })
}

fn add_to_open_records(
  edit elections: store.Table<Text, Election, store.InMemory, ElectionIndexes>,
  entry: Entry,
) {
  claim every id: Text { has_had(entry, (old elections).row(id), elections.row(id)) }

  ids = elections.keys_in(:all)
  for done, id in ids {
    invariant every other: Text {
      (was, now) = ((old elections).row(other), elections.row(other))
      if ids[..done].has(other) { has_had(entry, was, now) } else { identical(now, was) }
    }

    var found = elections.get(id) else panic("it was just listed")
    if found.takes_ballots(entry.at) {
      found.record.push(entry)
      elections.put(id, found)
    }
  }
}

// The entry has been added if the election was taking ballots, and nothing else has changed.
spec fn has_had(entry: Entry, before: Election?, after: Election?) -> Bool {
  if before is some(was) and was.takes_ballots(entry.at) {
    after is some(now)
      and identical(now, Election { ..was, record: now.record })
      and identical(now.record, was.record + [entry])
  } else {
    identical(after, before)
  }
}

// If the account has gained or lost a vote, each election that's taking ballots has one more entry,
// which says so. No other election has changed.
spec fn is_on_record(
  before: State,
  after: State,
  accounts_before: Members,
  tx: Tx,
  id: Str,
) -> Bool {
  (had, has) = (has_vote(accounts_before, id), has_vote(tx.members, id))
  every election_id: Text {
    if before.elections.row(election_id) is some(was) and was.takes_ballots(tx.now) and had != has {
      after.elections.row(election_id) is some(now)
        and now.record.size == was.record.size + 1
        and now.record.last() is some(entry)
        and entry.event == (if has { :gained_vote } else { :lost_vote })
        and entry.voter?.id == id
    } else {
      after.elections.row(election_id) == before.elections.row(election_id)
    }
  }
}
