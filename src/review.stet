// Officers accept or return the lines that have been handed in.
import calls { Seen }
import fields
import json { Json }
import time { YearMonth }
import server/backend { Staff, Tx, User }
import ./access
import ./access { Viewer }
import ./allowed
import ./line_rules
import ./lines { Version }
import ./on_record
import ./orders
import ./sightings
import ./state { State }
import ./steps
import ./warnings
import ./warnings { Clearing, Warning }

pub type Reason = Text
  where not it.is_blank() and it.char_count() <= 500, "Say what's wrong, in up to 500 characters."

// A monthly report that has lines waiting. `since` is when the oldest of those was handed in.
pub data WaitingReport {
  contractor_id: Text,
  contractor: Text,
  month: YearMonth,
  lines: Int,
  with_warnings: Int,
  since: Moment,
}

pub WaitingReport is fields.Fields

// The server's answers keep the word that its first release had for a warning.
pub WaitingReport is Json { with_warnings as "with_concerns" }

export query queue(staff: Staff, db: State) -> List<WaitingReport> {
  viewer = access.viewer(db, User.of_staff(staff))
  var reports = Map<(Text, YearMonth), WaitingReport>()
  for found in access.waiting_lines(db, viewer) {
    (contractor_id, month) = (found.contractor_id, found.line.entry.work.day.year_month())
    since = found.line.history.last()?.at else panic("handing a line in is recorded")
    contractor = access.contractor_name(db, viewer, contractor_id)
    edit report = reports.get_or_insert((contractor_id, month), WaitingReport {
      contractor_id,
      contractor,
      month,
      lines: 0,
      with_warnings: 0,
      since,
    })

    report.lines += 1
    if not warnings.on_line(db, viewer, found).is_empty() { report.with_warnings += 1 }
    if since < report.since { report.since = since }
  }

  reports.values()
}

// Accepts all of these lines or none. `known` are the warnings that the officer was shown and chose
// to overrule. Any other has come up since, so they have to look again. A line that has any is only
// accepted by itself.
export mutation accept(
  _: Staff,
  edit db: State,
  edit tx: Tx,
  seen: Seen<List<Version>>,
  known: List<Warning>,
) {
  claim if allowed.may_do_all(old db, old tx, seen.value, :accept)
      and allowed.are_credits_free(old db, seen.value)
      and (every it in seen.value {
        allowed.knows_warnings(old db, old tx, it.id, known)
          and (seen.value.size == 1 or allowed.has_no_warning(old db, old tx, it.id))
      }) {
    succeeds
  }

  claim if succeeds { allowed.have_moved(old db, db, seen.value, :accepted) }
  claim if succeeds {
    every it in seen.value { allowed.is_warned(old db, it.id, known) }
  }

  steps.take_all(edit db, tx, sightings.of_all(seen, known), :accept)
  orders.close_done(edit db, tx, seen.value)
}

// A line that an officer chose to return, and the warning that they were shown about doing so.
pub data Returning { version: Version, warning: Clearing? }

// This also takes back an acceptance, along with any credit that came with it.
export mutation send_back(
  _: Staff,
  edit db: State,
  edit tx: Tx,
  seen: Seen<Returning>,
  reason: Reason,
) {
  spec id = seen.value.version.id
  claim succeeds
    == (allowed.may_do(old db, old tx, seen.value.version, :send_back)
      and allowed.knows_clearing(old db, old tx, id, seen.value.warning))
  claim if succeeds {
    db.line(id) is some(line) and line.status is :returned and line.history.last()?.reason == reason
  }

  (viewer, version) = (access.writer(db, tx), seen.value.version)
  found = steps.as_seen(db, viewer, version, :send_back)
  due = warnings.on_return(db, viewer, found)
  if due is not none {
    unseen = "There's a warning that you haven't seen, so nothing was returned."
    seen.check_unchanged(Returning { version, warning: due }, unseen)
  }

  spec before = db
  steps.take_one(edit db, tx, sightings.of_return(seen), :send_back, reason)
  prove if version.status is :accepted {
    due == line_rules.clearing(
      found.line.entry.work.half,
      on_record.pipe(before, found.line.entry.home_id),
      on_record.pipe(db, found.line.entry.home_id),
    )
  } by {
    warnings.the_warning_comes_true(before, db, viewer, found)
  }

  spec returned = db
  orders.close_done(edit db, tx, [version])
  prove db.has_only_closed_rightly(before, tx)
  prove on_record.pipe(db, found.line.entry.home_id)
    == on_record.pipe(returned, found.line.entry.home_id)
}
