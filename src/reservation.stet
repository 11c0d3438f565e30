// Works out how soon the first in line is sure to fit, which the jobs that pass it mustn't put off.
must only panic explicitly

import ./job { Job }
import ./sizes { Allowance, Kilobytes }

pub data Reservation {
  start: MonotonicTime,  // It's in the past if a job that it waits for is overdue.
  spare: Kilobytes,      // what would still be free then, once the first in line had started
}

// Whether a job could start now and leave the reserved start no later.
pub fn Reservation.allows(self, later: Job, now: MonotonicTime) -> Bool {
  due = later.due_if_started(now) else return false
  due <= @start or later.grant <= @spare
}

// Whether a running job could have more time and leave the reserved start no later.
pub fn Reservation.allows_more(self, running: Job, more: Duration) -> Bool {
  due = running.due() else return true
  is_counted_on = due <= @start
  not is_counted_on or due + more <= @start or running.grant <= @spare
}

// How much of what's granted now is given back by this moment, if every job stays until it's due.
pub spec fn due_by(jobs: [Job], moment: MonotonicTime) -> Int {
  jobs.sum(each => if is_due_by(each, moment) { each.grant } else { 0 })
}

spec fn is_due_by(each: Job, moment: MonotonicTime) -> Bool {
  each.state is :running | :stopping(_)
    and each.limit is some(limit)
    and each.started_at + limit + 5s <= moment
}

type Departure { due: MonotonicTime, grant: Allowance }

spec fn total_by(departures: [Departure], moment: MonotonicTime) -> Int {
  departures.sum(each => if each.due <= moment { each.grant } else { 0 })
}

fn departures_of(jobs: [Job]) -> List<Departure> {
  claim result.sum(each => each.grant) <= jobs.sum(each => each.held())
  claim every moment: MonotonicTime { total_by(result, moment) == due_by(jobs, moment) }

  var departures = List<Departure>()
  for at, each in jobs {
    invariant departures.sum(one => one.grant) <= jobs[..at].sum(one => one.held())
    invariant every moment: MonotonicTime {
      total_by(departures, moment) == due_by(jobs[..at], moment)
    }

    if each.due() is some(due) { departures.push(Departure { due, grant: each.grant }) }
  }

  departures
}

fn freed_by(departures: [Departure], moment: MonotonicTime) -> Kilobytes {
  proved require departures.sum(each => each.grant) <= Int.max_value()

  claim result == total_by(departures, moment)
  claim never panics

  proof sum_le(
    departures,
    each => if each.due <= moment { each.grant } else { 0 },
    each => each.grant,
  )
  departures.sum(each => if each.due <= moment { each.grant } else { 0 })
}

// If nothing is due after `b` and by `a`, no more is freed by `a` than by `b`.
proof fn frees_no_more(departures: [Departure], a: MonotonicTime, b: MonotonicTime) {
  require every each in departures {
    if each.due <= a { each.due <= b }
  }

  claim total_by(departures, a) <= total_by(departures, b)
}

// Finds the earliest moment at which the jobs that are due will have freed `shortfall` between
// them.
pub fn reserve(jobs: [Job], shortfall: Allowance) -> Reservation? {
  proved require jobs.sum(each => each.held()) <= Int.max_value()

  claim every moment: MonotonicTime {
    (due_by(jobs, moment) >= shortfall) == (result is some(found) and found.start <= moment)
  }

  claim if result is some(found) { found.spare == due_by(jobs, found.start) - shortfall }

  departures = departures_of(jobs)
  moments = departures.map(each => each.due).sorted()
  at = moments.partition_point(each => freed_by(departures, each) < shortfall)

  // What's freed only changes at those moments, and only grows, so this holds between them too.
  prove at == 0 or total_by(departures, moments[at - 1]) < shortfall
  prove every each in departures { moments.has(each.due) }
  prove every moment: MonotonicTime {
    (total_by(departures, moment) >= shortfall) == (at < moments.size and moments[at] <= moment)
  } by {
    if at < moments.size and moments[at] <= moment {
      frees_no_more(departures, moments[at], moment)
    } else if at > 0 {
      frees_no_more(departures, moment, moments[at - 1])
    } else {
      prove every each in departures { each.due > moment }
    }
  }

  start = try moments.get(at)
  freed = freed_by(departures, start)
  prove freed >= shortfall
  Reservation { start, spare: freed - shortfall }
}
