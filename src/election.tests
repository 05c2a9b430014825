import ../share/council { Employer, council_of }
import ./earlier_elections { ElectionV1, ElectionV2 }

test "an election that was saved with the older keys gets today's, and keeps all else" {
  var council = council_of(2, 1, ["Arçelik", "", "Birch"])
  council.candidates[0].employer = Employer { name: "ARÇELİK", match_key: "arçeli\u{307}k" }
  council.candidates[2].employer = Employer { name: "O’Reilly", match_key: "o’reilly" }
  deadline = Moment.epoch() + 1h
  record: List<Entry> = [
    Entry { at: Moment.epoch(), secretary_id: "sam", event: :opened(deadline) },
  ]
  oldest = ElectionV1 { title: "2027", council, stage: :voting, deadline, record }
  upgraded = Election.upgrade(ElectionV2.upgrade(oldest))

  council.candidates[0].employer = Employer { name: "ARÇELİK", match_key: "arçelik" }
  council.candidates[2].employer = Employer { name: "O’Reilly", match_key: "oreilly" }
  expect upgraded == Election { title: "2027", council, stage: :voting, deadline, record }
}
