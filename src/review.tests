import tasks
import server/scenarios
import ./helpers {
  Crew, Town, accepted, correct_as, form_for, handed_in, invited, line_in_report, replaced,
  returning, saw, small_town,
}
import ./lines
import ./main { play }
import ./people
import ./reports

with scenarios

fn street_credits(crew: Crew) -> Int {
  crew.client.send(Server.reports.all(crew.id)).totals.street_credits
}

test "a replacement's credit moves only when its first line is returned" {
  play(() => {
    Town { admin, acme, brook, elm, .. } = small_town()
    first = accepted(admin, acme, elm, replaced(:street))
    for crew in [copy acme, copy brook] {
      expect accepted(admin, crew, elm, replaced(:street, "2027-02-20")) fails e
        and e.message.contains("already been credited")
    }

    admin.send(returning(first, "The photo is of next door."))
    _ = accepted(admin, brook, elm, replaced(:street, "2027-02-21"))
    expect (street_credits(acme), street_credits(brook)) == (0, 1)
  })
}

test "two claims on one half can't be accepted together" {
  play(() => {
    Town { admin, acme, brook, elm, .. } = small_town()
    (first, second) =
      (handed_in(acme, elm, replaced(:street)), handed_in(brook, elm, replaced(:street)))
    known = line_in_report(admin, acme, first.id).warnings
      + line_in_report(admin, brook, second.id).warnings
    expect admin.send(Server.review.accept(Seen.of([first, second]), known)) fails e
      and e.message.contains("by itself")
    expect (street_credits(acme), street_credits(brook)) == (0, 0)
  })
}

test "of two officers who accept rival claims at once, just one succeeds" {
  play(() => {
    simulate(only: [], () => {
      Town { admin, acme, brook, elm, .. } = small_town()
      (officers, crews) = ([copy admin, invited("olga", :officer).0], [copy acme, copy brook])
      claims = crews.map(crew => handed_in(crew, elm, replaced(:street)))
      known = [0, 1].map(i => line_in_report(admin, crews[i], claims[i].id).warnings)
      replies = tasks.map_index(
        2,
        i => officers[i].post_call(Server.review.accept(Seen.of([copy claims[i]]), known[i])),
      )
      expect replies.count(reply => reply.status() == 200) == 1
      expect street_credits(acme) + street_credits(brook) == 1
    })
  })
}

test "of a correction and an acceptance at the same time, just one is saved" {
  play(() => {
    Town { admin, acme, elm, .. } = small_town()
    (sent, corrected) =
      (handed_in(acme, elm, saw(:street, :copper)), form_for(elm, saw(:street, :lead)))
    simulate(only: [], () => {
      (accepting, correcting) = tasks.all(
        () => admin.post_call(Server.review.accept(Seen.of([copy sent]), [])),
        () => acme.client.post_call(
          Server.lines.correct(Seen.of(sent), "1 Elm St", calls.Edit.of(sent.fields, corrected))
        ),
      )
      now = line_in_report(admin, acme, sent.id).version
      if accepting.status() == 200 {
        expect correcting.status() == 403 and now == Version { ..sent, status: :accepted, steps: 2 }
      } else {
        expect accepting.contains("changed_elsewhere") and correcting.status() == 200
        expect now == Version { ..sent, steps: 2, fields: corrected }
      }
    })
  })
}

test "a line is accepted once, even if the server crashes or its disk fails" {
  play(() => {
    Town { admin, acme, elm, .. } = small_town()
    sent = handed_in(acme, elm, replaced(:street))
    (same_call, accepting) =
      (admin.with_header("idempotency-key", "k1"), Server.review.accept(Seen.of([copy sent]), []))
    _ = simulate(() => same_call.post_call(accepting))
    same_call.send(accepting)
    expect line_in_report(admin, acme, sent.id).version.steps == 2 and street_credits(acme) == 1
  })
}

test "a line isn't accepted if it has changed, or has a new warning, since the officer saw it" {
  play(() => {
    Town { admin, acme, brook, elm, .. } = small_town()
    sent = handed_in(acme, elm, saw(:street, :copper))
    _ = handed_in(brook, elm, saw(:street, :lead))
    expect admin.send(Server.review.accept(Seen.of([copy sent]), [])) fails e
      and e.message.contains("a warning that you haven't seen")
    _ = correct_as(acme.client, sent, form_for(elm, replaced(:private)))
    expect admin.send(Server.review.accept(Seen.of([copy sent]), [])) fails e
      and e.code == "changed_elsewhere"
    expect admin.send(returning(sent, "No.")) fails e and e.code == "changed_elsewhere"
  })
}

test "an accepted line is locked until it's returned, and a correction then hands it in again" {
  play(() => {
    Town { admin, acme, elm, .. } = small_town()
    line = accepted(admin, acme, elm, saw(:street, :copper))
    corrected = form_for(elm, saw(:street, :lead))
    expect correct_as(acme.client, line, corrected) fails e
      and e.message.contains("ask an officer to return it")
    expect acme.client.send(Server.lines.withdraw(Seen.of(line))) fails e and e.kind is :forbidden
    admin.send(returning(line, "The scratch test says lead."))
    _ = correct_as(acme.client, line_in_report(acme.client, acme, line.id).version, corrected)
    expect line_in_report(admin, acme, line.id).allowed == [:accept, :send_back]
  })
}

test "nobody decides on a line that they wrote, even once they're an officer" {
  play(() => {
    Town { admin, acme, elm, .. } = small_town()
    sent = handed_in(acme, elm, replaced(:street))
    decisions = [Server.review.accept(Seen.of([copy sent]), []), returning(sent, "No.")]
    for deciding in decisions {
      expect acme.client.send(deciding) fails e and e.kind is :forbidden
    }

    admin.send(Server.people.set_role(acme.user_id, :officer))
    for deciding in decisions {
      expect acme.client.send(deciding) fails e and e.message.contains("had a hand in")
    }
  })
}
