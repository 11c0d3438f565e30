// Measures each attempt, and decides to kill one that's over its grant.
part of runner

// A close reading slows a job down, so it isn't taken just to raise the peak by this much and 1%.
const peak_tolerance: Kilobytes = 4 << 10

// Takes a quick reading, and orders a close one if that leaves the job's size in doubt.
fn Runner.take_quick_reading(edit self, id: JobId, snapshot: Snapshot) {
  require @attempts.has(id)

  claim before footprint.size(samples) {
    last Runner.sample_processes(_, id) returned taken and taken == samples
  }

  claim before Runner.kill_if_over_grant(_, enforced, size) {
    enforced == id and last footprint.size returned measured and measured == size
  }

  claim Runner.kill_if_over_grant called
  claim changes_only(id, old @schedule.jobs, @schedule.jobs)
  claim keeps_others(id, old @attempts, @attempts)

  // If its processes add up to more than its grant, it's either killed or looked at closely.
  claim last Runner.sample_processes returned samples
    and if samples.sum(each => each.after.resident()) > @schedule.job(id).grant {
      Runner.kill called or Meter.order called
    }

  samples = @sample_processes(id, snapshot)
  size = footprint.size(samples)
  @kill_if_over_grant(id, size)

  current = @schedule.job(id)
  if size <= current.grant and needs_close_reading(samples, current.grant, current.peak) {
    Meter.order(Order { subject: Subject { job: id, attempt: current.starts }, samples })
  }
}

// Whether a quick reading leaves a doubt that's worth the cost of a close one.
fn needs_close_reading(samples: [Sample], grant: Allowance, peak: Kilobytes) -> Bool {
  most = samples.sum(each => each.after.resident())
  may_be_over_grant = most > grant
  may_have_passed_peak = most - peak > peak_tolerance + most / 100

  // A small program is mostly its libraries, which a quick reading leaves out.
  may_have_doubled_peak = samples.any(each => each.after.resident() / 2 > peak)
  may_be_over_grant or may_have_passed_peak or may_have_doubled_peak
}

// A process whose size can't be read is left out, so the total is never more than was really seen.
fn Runner.sample_processes(edit self, id: JobId, snapshot: Snapshot) -> List<Sample> {
  require @attempts.has(id)

  claim identical(@schedule, old @schedule)
  claim keeps_others(id, old @attempts, @attempts)

  // Each size was read for one of the job's own processes.
  claim every sample in result {
    (old @attempts)[id].family is some(members)
      and members.alive.has(sample.entry.identity)
      and any procfs.usage(pid) returned usage {
        pid == sample.entry.identity.pid
          and sample == Sample.quick(
            sample.entry,
            usage,
            (old @attempts)[id].inheritances.get(sample.entry.identity),
          )
      }
  }

  // None of them is left out, unless its size couldn't be read.
  claim if (old @attempts)[id].family is some(members) {
    every member in members.alive {
      result.any(sample => sample.entry.identity == member) or procfs.usage(member.pid) failed _
    }
  }

  edit attempt = @attempts[id]
  members = attempt.family else return []
  var samples = List<Sample>(), problem: Text? = none
  for member in members.alive {
    entry = snapshot.find(member) else panic("the family has just been updated from this snapshot")
    usage = procfs.usage(member.pid) catch e {
      problem = "{e}"
      continue
    }

    samples.push(Sample.quick(entry, usage, attempt.inheritances.get(member)))
  }

  if problem is some(why) { attempt.warn_once(id, why) }
  samples
}

fn Attempt.warn_once(edit self, id: JobId, why: Str) {
  if not @has_warned { job_log.could_not_measure(id, why) }
  @has_warned = true
}

// Acts on the next close reading, and returns false if none is ready.
pub fn Runner.collect_close_reading(edit self) -> Bool {
  // A reading is only held against the attempt that it was taken of.
  claim before Runner.kill_if_over_grant(_, id, size) {
    last Meter.next_reading returned some(reading)
      and reading.subject == Subject { job: id, attempt: (old @schedule).job(id).starts }
      and reading.size == size
  }

  reading = Meter.next_reading() else return false
  id = reading.subject.job
  edit attempt = @attempts.get(id) else return true
  if attempt.exit is not none or reading.subject.attempt != @schedule.job(id).starts { return true }

  if reading.problem is some(why) { attempt.warn_once(id, why) }
  attempt.inheritances = reading.inheritances
  @kill_if_over_grant(id, reading.size)
  true
}

// Records a reading of either kind, which may raise the job's peak, and acts on an overrun.
fn Runner.kill_if_over_grant(edit self, id: JobId, size: Kilobytes) {
  require @attempts.has(id)

  // A job is killed exactly when the size that has been measured is over its grant.
  claim before Schedule.observe(_, observed, seen) { observed == id and seen == size }
  claim (Runner.kill called) == (size > @schedule.job(id).grant)
  claim before Runner.kill(_, killed) { killed == id }
  claim changes_only(id, old @schedule.jobs, @schedule.jobs)
  claim identical(@attempts, old @attempts)

  was_running = @schedule.job(id).state is :running
  if not @schedule.observe(id, size) { return }

  // There's no grace period, since a job that's ballooning would use it to take more.
  @kill(id)
  if was_running { job_log.overran(@schedule, id, size) }
}
