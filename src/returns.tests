// Returning an accepted line that saw lead can leave its half clear, which an officer has to know.
import calls { Seen }
import server/scenarios
import ../share/pipe { Standing }
import ./home_record
import ./lines { Version }
import ./main { play }
import ./review { Town, accepted, small_town }
import ./sorting { saw }

with scenarios

// Acme saw copper in both halves of 1 Elm St, and Brook then saw lead in the private one. This
// gives their lines about that half.
fn disputed_home(town: Town) -> (Version, Version) {
  Town { admin, acme, brook, elm } = town
  _ = accepted(admin, acme, elm, saw(:street, :copper, "2026-09-01"))
  copper = accepted(admin, acme, elm, saw(:private, :copper, "2026-09-01"))
  (copper, accepted(admin, brook, elm, saw(:private, :lead, "2026-10-01")))
}

fn standing_of_elm(town: Town) -> Standing {
  town.admin.send(Server.home_record.get(town.elm)).standing
}

test "a return that would clear a half is refused without its warning, and changes nothing" {
  play(() => {
    town = small_town()
    (_, lead) = disputed_home(town)
    record = town.admin.send(Server.home_record.get(town.elm))
    expect town.admin.send(Server.review.send_back(Seen.of(lead), "Check the day.")) fails e
      and e.message.contains("a warning that you haven't seen")
    expect town.admin.send(Server.home_record.get(town.elm)) == record
    expect standing_of_elm(town) is :half_done
  })
}
