import calls { Edit }
import server/scenarios { TestClient }
import ./account
import ./main { play }
import ./people { invited }
import ./state { UserName }

with scenarios

pub fn name_of(user: TestClient) -> UserName { user.send(Server.account.me()).name }

pub fn rename(user: TestClient, name: UserName) {
  _ = user.send(Server.account.rename(Edit.of(name_of(user), name)))
}

test "nobody takes the admin's name, however it's spelled, but they may respell their own" {
  play(() => {
    (sam, _) = invited("Sam", :secretary)
    expect rename(sam, each("Admin", "ADMIN", "\u{410}dmin")) fails e and e.field == "name"
    rename(sam, "SAM")
    expect name_of(sam) == "SAM"
  })
}
