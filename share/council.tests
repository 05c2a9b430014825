import ./groups { links_of }
import ./runoff { Few, ballots_of, count_by_hand, without_repeats }

// Each candidate is given by their employer, which is "" for an independent.
pub fn council_of(seats: SeatCount, cap: SeatCount, employers: [Str]) -> Council {
  var council = Council { seats, cap }
  for number, name in employers {
    match_key = name.lower_ascii()
    employer: Employer? = if name.is_empty() { none } else { Employer { name, match_key } }
    council.candidates.push(Candidate { id: "c{number}", name: "Candidate {number}", employer })
  }

  council
}

fn winners(counts: [Count]) -> List<(Int, Int?)> {
  counts.map(count => (count.seat, count.winner()))
}

test "an employer that has reached the cap is skipped, however popular its people are" {
  var council = council_of(3, 2, ["Acme", "Acme", "Acme", "Birch"])
  counts = council.fill_empty_seats(ballots_of([(9, [0, 1, 2]), (1, [3])]))
  expect winners(counts) == [(1, 0), (2, 1), (3, 3)]
  expect counts[2].skipped.values() == [:has_seat, :has_seat, :at_cap("Acme")]
  expect counts[2].rounds[0].exhausted == 9
}

test "employers with one top owner share a cap, and a skip names their group" {
  var council = council_of(3, 1, ["Cloud", "Oak", "Acme", "Birch", "Birch", ""])
  council.links = links_of([("Cloud", "Inc"), ("Inc", "Acme"), ("Oak", "Acme")])
  counts = council.fill_empty_seats([[0, 1, 2, 3, 4, 5]])
  expect winners(counts) == [(1, 0), (2, 3), (3, 5)]
  expect counts[2].skipped.values()
    == [:has_seat, :group_at_cap("Acme"), :group_at_cap("Acme"), :has_seat, :at_cap("Birch")]
}

test "independents don't share a cap" {
  var council = council_of(3, 1, ["", "", ""])
  expect winners(council.fill_empty_seats([[0, 1, 2]])) == [(1, 0), (2, 1), (3, 2)]
}

test "seats stay empty before the cap is broken" {
  var council = council_of(3, 1, ["Acme", "Acme", "Acme"])
  expect winners(council.fill_empty_seats([[0, 1, 2]])) == [(1, 0), (2, none)]
}

test "a resignation makes room for a colleague, who doesn't displace a sitting member" {
  var council = council_of(2, 1, ["Acme", "Acme", "Birch", "Cedar"])
  ballots = ballots_of([(5, [0, 1, 2, 3])])
  expect winners(council.fill_empty_seats(ballots)) == [(1, 0), (2, 2)]
  council.candidates[0].status = :resigned
  expect winners(council.fill_empty_seats(ballots)) == [(1, 1)]
  expect council.candidates.map(it => it.status)
    == [:resigned, :sitting(1), :sitting(2), :available]
}

test "a member keeps their seat even if a colleague would beat them in a fresh count" {
  var council = council_of(2, 1, ["Acme", "Birch", "Birch", "Cedar"])
  council.candidates[0].status = :resigned
  council.candidates[2].status = :sitting(2)
  expect winners(council.fill_empty_seats(ballots_of([(9, [1, 3]), (1, [2])]))) == [(1, 3)]
  expect council.holder(2)?.id == "c2"
}

type Firm = Int where 0 <= it <= 2

test "the seats agree with a model, through any resignations" (
  firms: [Firm; 6],
  papers: List<List<Few>>,
  leavers: List<Few>,
  has_higher_cap: Bool,
) {
  (employers, cap) = (firms.map(firm => ["", "Acme", "Birch"][firm]), 1 + Int(has_higher_cap))
  ballots = papers.map(paper => without_repeats(paper))
  var council = council_of(3, cap, employers), seats: List<Int?> = [none, none, none]
  var gone = List<Int>()
  for leaver in [0] + leavers {
    if seats.find(leaver) is some(seat) {
      seats[seat] = none
      gone.push(leaver)
      council.candidates[leaver].status = :resigned
    }

    _ = council.fill_empty_seats(ballots)
    for seat in 0..3 {
      sitting = seats.filter_map(holder => holder)
      eligible = [0, 1, 2, 3, 4, 5].filter(it => {
        is_capped = firms[it] != 0 and sitting.count(other => firms[other] == firms[it]) >= cap
        not (is_capped or sitting.has(it) or gone.has(it))
      })

      if seats[seat] is none { seats[seat] = count_by_hand(ballots, eligible).1 }
      expect council.holder(seat + 1)?.id == seats[seat].map(number => "c{number}")
    }
  }
}
