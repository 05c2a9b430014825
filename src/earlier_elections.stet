// An election as earlier releases saved it. Each version is upgraded to the next as it's read.
import server/store
import ../share/council { Council }
import ./election { Entry, Stage, Title }

// Its keys told names apart by their punctuation and by look-alike letters.
pub data ElectionV2 {
  title: Title,
  council: Council,
  stage: Stage = :draft,
  deadline: Moment? = none,
  record: List<Entry> = [],
}

pub ElectionV2 is store.Row {
  version = 2

  // The next upgrade works out the keys again.
  fn upgrade(take earlier: ElectionV1) -> ElectionV2 {
    ElectionV1 { title, council, stage, deadline, record } = take earlier
    ElectionV2 { title, council, stage, deadline, record }
  }
}

// Its keys told the Turkish İ and ı apart from i.
pub data ElectionV1 {
  title: Title,
  council: Council,
  stage: Stage = :draft,
  deadline: Moment? = none,
  record: List<Entry> = [],
}

pub ElectionV1 is store.Row
