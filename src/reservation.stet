// Works out how soon the first in line is sure to fit, which the jobs that pass it mustn't put off.
must only panic explicitly

import ./job { Job }
import ./sizes { Allowance, Kilobytes }

pub data Reservation {
  start: MonotonicTime,  // It's in the past if a job that it waits for is overdue.
  spare: Kilobytes,      // what would still be free then, once the first in line had started
}

// Whether a job could start now and leave the reserved start no later.
pub fn Reservation.allows(self, later: Job, now: MonotonicTime) -> Bool {
  due = later.due_if_started(now) else return false
  due <= @start or later.grant <= @spare
}

type Departure { due: MonotonicTime, grant: Allowance }

fn freed_by(departures: [Departure], moment: MonotonicTime) -> Kilobytes {
  departures.sum(each => if each.due <= moment { each.grant } else { 0 })
}

// Finds the earliest moment at which the jobs that are due will have freed `shortfall` between
// them.
pub fn reserve(jobs: [Job], shortfall: Allowance) -> Reservation? {
  departures = jobs.filter_map(each => Departure { due: try each.due(), grant: each.grant })
  moments = departures.map(each => each.due).sorted()
  start = try moments.get(moments.partition_point(each => freed_by(departures, each) < shortfall))
  Reservation { start, spare: freed_by(departures, start) - shortfall }
}
