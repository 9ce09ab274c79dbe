// Plays generated runs of reporting and deciding against the real server, and compares what it says
// with a plain model. This covers the code between the saved lines and the proved sums.
import calls { Seen }
import extra/data_table { Query }
import server/scenarios
import ../share/pipe { Half, Material, Standing, Work }
import ./homes { add_home }
import ./lines { Version, handed_in }
import ./main { play }
import ./overview
import ./reports
import ./review { Town, accept_anyway, small_town }
import ./sorting { saw }

type Verdict = leave | accept | send_back | accept_and_send_back
type Day = Int where 1 <= it <= 3

data Job {
  is_acme: Bool,
  is_elm: Bool,
  half: Half,
  material: Material,
  is_replaced: Bool,
  day: Day,
  verdict: Verdict,
}

type Jobs = List<Job> where it.size <= 16

fn are_same_half(a: Job, b: Job) -> Bool { a.is_elm == b.is_elm and a.half == b.half }

// Follows one half through time, and gives "lead", "clear" or "unknown".
fn model_half(counted: [Job], is_elm: Bool, half: Half) -> Str {
  var known: Str = "unknown"
  for job in counted.sorted_by(it => (it.day, it.is_replaced)) {
    if job.is_elm != is_elm or job.half != half { continue }
    if job.is_replaced {
      known = "clear"
    } else if job.material is :lead | :galvanized {
      known = "lead"
    } else if job.material is not :unknown and known == "unknown" {
      known = "clear"
    }
  }

  known
}

fn model_standing(halves: [Str]) -> Standing {
  match halves.count(it => it == "clear") {
    2 => :finished
    1 => :half_done
    else => if halves.has("lead") { :lead } else { :unknown }
  }
}

// Does each job, and gives those that end up accepted.
fn run_jobs(town: Town, oak: Str, jobs: [Job]) -> List<Job> {
  var done = List<Job>(), counted = List<Job>()
  for job in jobs {
    if done.any(other => Job { ..other, verdict: job.verdict } == job) { continue }
    done.push(job)
    crew = if job.is_acme { town.acme } else { town.brook }
    work = Work {
      ..saw(job.half, job.material, "2027-02-0{job.day}"),
      is_replaced: job.is_replaced,
    }

    var line = handed_in(crew, if job.is_elm { town.elm[..] } else { oak }, work)
    if job.verdict is :accept | :accept_and_send_back {
      if job.is_replaced and counted.any(other => other.is_replaced and are_same_half(other, job)) {
        expect accept_anyway(town.admin, crew, line) fails e and e.message.contains("credited")
        continue
      }

      line = accept_anyway(town.admin, crew, line)
    }

    if job.verdict is :accept { counted.push(job) }
    if job.verdict is :send_back | :accept_and_send_back {
      town.admin.send(Server.review.send_back(Seen.of(line), "No."))
    }
  }

  counted
}

test "the standings, the cases and the credits match a plain model" (jobs: Jobs) with scenarios {
  set_time_limit(5m)
  play(() => {
    town = small_town()
    counted = run_jobs(town, add_home(town.admin, "2 Oak St"), jobs)
    (elm, oak) = (
      Half.all.map(half => model_half(counted, true, half)),
      Half.all.map(half => model_half(counted, false, half)),
    )

    rows = town.brook.client.send(Server.homes.list(Query {})).rows
    expect rows.map(row => row.standing) == [model_standing(elm), model_standing(oak)]
    totals = town.admin.send(Server.overview.get())
    expect totals.tally.finished == rows.count(row => row.standing is :finished)
    expect totals.halves_left.best == (elm + oak).count(it => it == "lead")
    expect totals.halves_left.worst == (elm + oak).count(it => it != "clear")
    credits = town.admin.send(Server.reports.all(town.acme.id)).totals
    expect credits.street_credits + credits.private_credits
      == counted.count(job => job.is_acme and job.is_replaced)
  })
}
