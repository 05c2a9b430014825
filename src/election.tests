import ../share/council { Employer, council_of }

test "an election that was saved with the older keys gets today's, and keeps all else" {
  var council = council_of(2, 1, ["Arçelik", "", "Birch"])
  council.candidates[0].employer = Employer { name: "ARÇELİK", match_key: "arçeli\u{307}k" }
  deadline = Moment.epoch() + 1h
  record: List<Entry> = [
    Entry { at: Moment.epoch(), secretary_id: "sam", event: :opened(deadline) },
  ]
  upgraded =
    Election.upgrade(ElectionV1 { title: "2027", council, stage: :voting, deadline, record })

  council.candidates[0].employer = Employer { name: "ARÇELİK", match_key: "arçelik" }
  expect upgraded == Election { title: "2027", council, stage: :voting, deadline, record }
}
