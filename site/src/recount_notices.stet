// What a secretary is told before a recount, and after it.
import ../../src/elections { Overview }
import ../../src/recounts { Successor }

pub view RecountWarning(election: Overview) {
  if election.phase is :counted and election.council.has_empty_seat() {
    <p class="alert warning">
      "A seat is empty, and will be recounted at once. Whoever wins it keeps it."
    </p>
  }
}

// Who has been seated, and which of the seats that were given up are still empty.
pub fn news(successors: [Successor], vacated: [Int]) -> Text {
  empty = vacated.filter(seat => not successors.any(it => it.seat == seat))
  sentences = successors.map(it => "{it.name} takes seat {it.seat}.")
    + empty.map(seat => "Seat {seat} stays empty.")
  sentences.join(" ")
}
