// The council's seats, and how the empty ones are filled. The first count and every recount are the
// same function, since at first every seat is empty.
import ./groups { Link }
import ./runoff { Ranking, Round }

// A form shows the message that follows each `where`.
pub type SeatCount = Int where 1 <= it <= 25, "Enter a number from 1 to 25."

// Two spellings are the same employer if they have the same `match_key`.
pub data Employer { name: Text, match_key: Text }

// Seats are numbered from 1.
pub type Status = available | sitting(seat: Int) | resigned | withdrawn

pub data Candidate {
  key id: Text,
  name: Text,
  employer: Employer?,  // It's none for someone who is independent, whom no cap applies to.
  statement: Text = "",
  status: Status = :available,
}

// `cap` is the most seats that the people of one group of employers may hold. Ballots and rounds
// name a candidate by their number, which is their place in `candidates`.
pub data Council {
  seats: SeatCount,
  cap: SeatCount,
  candidates: List<Candidate> = [],
  links: List<Link> = [],
}

// Why a candidate was left out of a count. `at_cap` is for an employer that's in no link.
pub type Skip = has_seat | resigned | withdrawn | at_cap(employer: Text) | group_at_cap(group: Text)

// One count for one seat.
pub data Count { seat: Int, skipped: Map<Int, Skip>, rounds: List<Round> }

pub fn Count.winner(self) -> Int? { runoff.winner(@rounds) }

pub fn Candidate.is_sitting(self) -> Bool { @status is :sitting(_) }

// Every mention of an employer, by a candidate and then by a link.
pub fn Council.employers(self) -> List<Employer> {
  // A rename and the rule about its entry both call this, so only this claim would notice a slip.
  claim every employer: Employer {
    result.has(employer)
      == (@candidates.any(it => it.employer == employer)
        or @links.any(link => link.employer == employer or link.owner == employer))
  }

  @candidates.filter_map(candidate => copy candidate.employer)
    + @links.flat_map(link => [copy link.employer, copy link.owner])
}

// Whether a candidate or a link has this employer, however it's spelled.
pub fn Council.has_employer(self, match_key: Str) -> Bool {
  @candidates.any(it => it.employer is some(employer) and employer.match_key == match_key)
    or @links.any(it => it.employer.match_key == match_key or it.owner.match_key == match_key)
}

// The refusal of an old name and the rule about one both call that, so neither would notice a slip.
pub proof fn has_employer_misses_none(council: Council, match_key: Str) {
  claim council.has_employer(match_key) == council.employers().any(it => it.match_key == match_key)
}

// The key of this employer's group.
pub fn Council.group_of(self, employer: Employer) -> Str {
  groups.key_of(@links, employer.match_key)
}

// It's none if the employer is in no link.
pub fn Council.group_name(self, employer: Employer) -> Text? {
  groups.name_of(@links, employer.match_key)
}

// What a sentence calls whoever the cap applies to.
pub fn Council.group_in_words(self, employer: Employer) -> Text {
  if @group_name(employer) is some(group) { "the {group} group" } else { employer.name }
}

pub fn Council.works_in(self, group: Str, candidate: Candidate) -> Bool {
  candidate.employer is some(employer) and @group_of(employer) == group
}

pub fn Council.holder(self, seat: Int) -> Candidate? {
  @candidates.first_where(candidate => candidate.status == :sitting(seat))
}

pub fn Council.has_empty_seat(self) -> Bool {
  @candidates.count(candidate => candidate.is_sitting()) < @seats
}

// The seats of this employer's whole group.
pub fn Council.seats_held(self, employer: Employer) -> Int {
  // The count and the rule about the cap both call this, so only this claim would notice a slip.
  claim result == @candidates.count(it => {
    it.status is :sitting(_)
      and it.employer is some(other)
      and groups.key_of(@links, other.match_key) == groups.key_of(@links, employer.match_key)
  })

  group = @group_of(employer)
  @candidates.count(candidate => candidate.is_sitting() and @works_in(group, candidate))
}

pub fn Council.is_at_cap(self, employer: Employer) -> Bool { @seats_held(employer) >= @cap }

// Returns why this candidate can't take a seat now, or none if they can.
pub fn Council.reason_to_skip(self, candidate: Candidate) -> Skip? {
  match candidate.status {
    :sitting(_) => :has_seat
    :resigned => :resigned
    :withdrawn => :withdrawn
    :available => if candidate.employer is some(employer) and @is_at_cap(employer) {
      if @group_name(employer) is some(group) {
        :group_at_cap(group)
      } else {
        :at_cap(employer.name)
      }
    } else {
      none
    }
  }
}

// Fills the empty seats one at a time, and returns the counts that it took.
pub fn Council.fill_empty_seats(edit self, ballots: [Ranking]) -> List<Count> {
  claim (old self).calls_for(result, ballots) and self == (old self).after_counts(result)
  claim only_seats_people(old self, self)
  claim if (old self).is_within_cap() { @is_within_cap() }
  claim if (old self).has_one_to_a_seat() { @has_one_to_a_seat() }
  claim every count in result { count.accounts_for(ballots.size) }

  // Whoever is seated has won a count for that seat.
  claim every number, member in @candidates {
    if member.status is :sitting(seat) and not (old self).candidates[number].is_sitting() {
      any count in result { count.seat == seat and count.winner() == number }
    }
  }

  // A seat stays empty only if no ballot ranks anyone who could take it.
  claim @is_full() or @has_nobody_left(ballots)

  var counts = List<Count>()
  for seat in 1..=@seats {
    invariant every earlier in 1..seat { @has_holder(earlier) }
    invariant self == (old self).after_counts(counts)
    invariant every count in counts { count.winner() is not none }
    invariant every i, count in counts {
      (old self).after_counts(counts[..i]).counts_next(count, ballots)
    }

    if @is_taken(seat) { continue }
    count = @count_for(seat, ballots)
    counts.push(count)

    // If nobody wins this seat, the same count would fail for the rest.
    winner = count.winner() else break
    @candidates[winner].status = :sitting(seat)
  }

  counts
}

fn Council.is_taken(self, seat: Int) -> Bool {
  @candidates.any(candidate => candidate.status == :sitting(seat))
}

fn Council.count_for(self, seat: Int, ballots: [Ranking]) -> Count {
  claim result.seat == seat and result.accounts_for(ballots.size)
  claim runoff.is_runoff(result.rounds, ballots) and @has_true_skips(result)

  claim if result.winner() is some(winner) {
    0 <= winner < @candidates.size and @may_be_seated(@candidates[winner])
  } else {
    @has_nobody_left(ballots)
  }

  var running = List<Int>(), skipped = Map<Int, Skip>()
  for number, candidate in @candidates {
    invariant every it in running { 0 <= it < number and @may_be_seated(@candidates[it]) }
    invariant every it in 0..number {
      if @may_be_seated(@candidates[it]) { running.has(it) } else { skipped.has(it) }
    }

    if @reason_to_skip(candidate) is some(reason) {
      skipped[number] = reason
    } else {
      running.push(number)
    }
  }

  Count { seat, skipped, rounds: runoff.run(ballots, running) }
}

// ## What a count has to be

// These are the counts that this council needs: one for each empty seat, until one has no winner.
pub spec fn Council.calls_for(self, counts: [Count], ballots: [Ranking]) -> Bool {
  opaque
  (every i, count in counts { @after_counts(counts[..i]).counts_next(count, ballots) })
    and (every i in 1..counts.size { counts[i - 1].winner() is not none })
    and (counts.last() is some(last) and last.winner() is none or @after_counts(counts).is_full())
}

// The council once each count's winner has their seat.
pub spec fn Council.after_counts(self, counts: [Count]) -> Council {
  last = counts.last() else return self
  council = @after_counts(counts[..counts.size - 1])
  if last.rounds.last()?.outcome is some(:elected(winner)) {
    council.with_status(winner, :sitting(last.seat))
  } else {
    council
  }
}

pub spec fn Council.with_status(self, number: Int, status: Status) -> Council {
  var council = self
  if 0 <= number < @candidates.size { council.candidates[number].status = status }
  council
}

pub spec fn Council.with_employer(self, number: Int, employer: Employer?) -> Council {
  var council = self
  if 0 <= number < @candidates.size { council.candidates[number].employer = employer }
  council
}

pub spec fn Council.with_room_made(self, leaver: Int, joiner: Int) -> Council {
  @with_status(leaver, :resigned).with_employer(joiner, @candidates.get(leaver)?.employer)
}

// This is the count of the ballots for the lowest seat that's empty.
spec fn Council.counts_next(self, count: Count, ballots: [Ranking]) -> Bool {
  1 <= count.seat <= @seats
    and (every seat in 1..=count.seat { @has_holder(seat) == (seat < count.seat) })
    and runoff.is_runoff(count.rounds, ballots)
    and @has_true_skips(count)
}

// Everyone who may be seated is running. Everyone else is listed as skipped, for a true reason.
spec fn Council.has_true_skips(self, count: Count) -> Bool {
  count.rounds.size > 0
    and (every number: Int {
      count.rounds[0].votes.has(number)
        == (0 <= number < @candidates.size and @may_be_seated(@candidates[number]))
    })
    and (every number, candidate in @candidates {
      @may_be_seated(candidate) or count.skipped.has(number)
    })
    and every number, reason in count.skipped {
      0 <= number < @candidates.size and @is_true_skip(reason, @candidates[number])
    }
}

spec fn Council.is_true_skip(self, reason: Skip, candidate: Candidate) -> Bool {
  match reason {
    :has_seat => candidate.status is :sitting(_)
    :resigned => candidate.status is :resigned
    :withdrawn => candidate.status is :withdrawn
    :at_cap(name) => candidate.status is :available
      and candidate.employer is some(employer)
      and employer.name == name
      and @group_name(employer) is none
      and @seats_held(employer) >= @cap
    :group_at_cap(name) => candidate.status is :available
      and candidate.employer is some(employer)
      and @group_name(employer) == name
      and @seats_held(employer) >= @cap
  }
}

spec fn Council.has_holder(self, seat: Int) -> Bool {
  any member in @candidates { member.status == :sitting(seat) }
}

pub spec fn Council.is_full(self) -> Bool {
  every seat in 1..=@seats { @has_holder(seat) }
}

// ## What has to stay true

pub spec fn Count.accounts_for(self, ballots_cast: Int) -> Bool {
  every round in @rounds { round.votes.values().sum() + round.exhausted == ballots_cast }
}

pub fn Council.is_within_cap(self) -> Bool {
  @candidates.all(member => {
    not member.is_sitting()
      or (member.employer is not some(employer) or @seats_held(employer) <= @cap)
  })
}

// Each member holds one of the council's seats, and has it to themselves.
pub fn Council.has_one_to_a_seat(self) -> Bool {
  every i, member in @candidates {
    member.status is not :sitting(seat)
      or (1 <= seat <= @seats
        and every j, other in @candidates { i == j or other.status != member.status })
  }
}

// All that has changed is that some candidates who were available now have seats.
pub spec fn only_seats_people(before: Council, after: Council) -> Bool {
  after.seats == before.seats
    and after.cap == before.cap
    and after.links == before.links
    and after.candidates.size == before.candidates.size
    and every i, was in before.candidates {
      now = after.candidates[i]
      now == Candidate { ..was, status: now.status }
        and (now.status == was.status or (was.status is :available and now.is_sitting()))
    }
}

pub spec fn Council.may_be_seated(self, candidate: Candidate) -> Bool {
  candidate.status is :available
    and if candidate.employer is some(employer) { @seats_held(employer) < @cap }
}

spec fn Council.has_nobody_left(self, ballots: [Ranking]) -> Bool {
  every number, candidate in @candidates {
    not (@may_be_seated(candidate) and runoff.is_ranked(number, ballots))
  }
}
