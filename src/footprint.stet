// Works out a job's size: the resident memory that its processes hold between them, with each page
// counted once. /proc shows one process at a time, while they all run on. So this finds several
// amounts that the job is sure to hold, and takes the largest.
//
// As in /proc, a `resident` or `mapped` size counts a page again for each mapping that it's in. A
// `distinct` one counts it once.
import ./procfs { Entry, Identity, Pid, Sharing, Usage }
import ./sizes { Kilobytes }

// The smallest page that Linux uses.
const page_kilobytes = 4

// A process that maps a file over and over replaces far more pages in a reading than its size
// shows. One that only works through a file grows little in that time, and so loses little by this
// margin.
const turnover_per_change = 16

// A child of posix_spawn takes one or two, and the leanest fork about this many before it begins.
const max_faults_of_a_spawn = 8

// One process's part of a reading. A close reading takes every process's `before`, then one's
// `distinct_mapped` and every `sharing`, and then every `after`. A quick one only takes their
// usage, once.
pub data Sample {
  entry: Entry,
  before: Usage,
  sharing: Sharing,
  after: Usage,
  // Its mapped pages, with each counted once. Any of those in its usage may be the same page.
  distinct_mapped: Kilobytes = 0,
  is_parent_blocked: Bool = false,    // This is only found for a fork, along with its sharing.
  most_inherited: Kilobytes? = none,  // This is what earlier readings have found.
}

pub fn Sample.quick(entry: Entry, usage: Usage, most_inherited: Kilobytes? = none) -> Sample {
  Sample { entry, before: usage, sharing: Sharing {}, after: usage, most_inherited }
}

// The most that each fork can still have in common with older processes.
pub type Inheritances = Map<Identity, Kilobytes>

// What a process is sure to have held at the end of a reading.
type Holding {
  resident: Kilobytes,  // This may count a page several times, and none of the others does.
  // All of its pages, and two kinds among them.
  distinct: Kilobytes,
  distinct_mapped: Kilobytes,
  made: Kilobytes,  // the anonymous pages that no older process has
  // These are as in its Sharing, less what may have changed since that was read.
  private: Kilobytes,
  share: Kilobytes,
  // The pages beyond its private ones, and the mapped ones among them. No other process has these
  // as private ones.
  not_private: Kilobytes,
  not_private_mapped: Kilobytes,
}
  claim @made + @distinct_mapped <= @distinct <= @resident
  claim @share <= @resident and @private + @not_private <= @resident
  claim max(@made, @private) + @not_private_mapped <= @resident

pub fn size(samples: [Sample]) -> Kilobytes {
  // It's never more than was seen, and never less than any one process is known to have held.
  claim result <= samples.sum(each => each.after.anonymous + each.after.mapped)
  claim every each in samples {
    result >= each.after.anonymous
      and if each.before.mapped <= each.after.mapped {
        result >= each.after.anonymous + min(each.before.mapped, each.distinct_mapped)
      }
  }

  // Separate programs add up, even in a quick reading.
  claim result
    >= samples.sum(each => if each.entry.is_bare_fork { 0 } else { each.after.anonymous })

  by_pid = Map.of(samples, each => (each.entry.identity.pid, each))
  holdings = samples.map(each => each.holding(each.origin(by_pid)))
  prove every at in 0..samples.size {
    holdings[at].resident <= samples[at].after.anonymous + samples[at].after.mapped
      and if not samples[at].entry.is_bare_fork { holdings[at].made == samples[at].after.anonymous }
  }

  prove holdings.sum(each => each.made)
    >= samples.sum(each => if each.entry.is_bare_fork { 0 } else { each.after.anonymous })
  largest = holdings.map(each => each.distinct).max() else 0
  by_sharing = max(by_shares(holdings), by_private_pages(holdings))
  max(max(largest, by_sharing), max(by_makers(holdings), by_kinds(holdings)))
}

// This is exact after a close reading of a job that kept still. But it misses the shares of forks
// that came or went meanwhile, which the others partly make up for.
fn by_shares(holdings: [Holding]) -> Kilobytes {
  claim result <= holdings.sum(each => each.resident)

  holdings.sum(each => each.share)
}

// Any of the processes may have the same shared pages, so only one's are added.
fn by_private_pages(holdings: [Holding]) -> Kilobytes {
  claim result <= holdings.sum(each => each.resident)

  holdings.sum(each => each.private) + (holdings.map(each => each.not_private).max() else 0)
}

// Each anonymous page counts for the oldest process that has it, whoever has inherited it since.
fn by_makers(holdings: [Holding]) -> Kilobytes {
  claim holdings.sum(each => each.made) <= result <= holdings.sum(each => each.resident)

  holdings.sum(each => max(each.made, each.private))
    + (holdings.map(each => each.not_private_mapped).max() else 0)
}

// Adds up the two kinds of page, which can't overlap: the anonymous ones that each process has
// made, and the mapped ones of the process that has most. `by_makers` has to allow that private
// pages may be of either kind, so this finds more when one process's files are all shared.
fn by_kinds(holdings: [Holding]) -> Kilobytes {
  claim result <= holdings.sum(each => each.resident)

  holdings.sum(each => each.made) + (holdings.map(each => each.distinct_mapped).max() else 0)
}

// A page that a fork has once had to itself can never go back to an older process. So one glimpse
// of a worker between its own brief forks is enough to count its pages from then on.
pub fn inheritances(samples: [Sample]) -> Inheritances {
  by_pid = Map.of(samples, each => (each.entry.identity.pid, each))
  var found = Inheritances()
  for each in samples {
    if each.most_inherited is some(known) { found[each.entry.identity] = known }
    if each.sharing.resident == 0 or each.is_borrowed(each.origin(by_pid)) { continue }

    in_common = max(each.sharing.resident - each.sharing.private, 0) + each.sharing.swapped
    found[each.entry.identity] = min(in_common, each.most_inherited else in_common)
  }

  found
}

// The process that it was forked from, unless that has gone or has run another program.
fn Sample.origin(self, by_pid: Map<Pid, Sample>) -> Sample? {
  parent = try by_pid.get(@entry.parent)
  is_same_program = parent.entry.image == @entry.image and parent.after.resident() > 0
  if @entry.is_bare_fork and is_same_program { parent } else { none }
}

fn Sample.holding(self, origin: Sample?) -> Holding {
  shown = @holding_as_shown()
  if @is_borrowed(origin) { shown.of_borrower(@touched()) } else { shown }
}

// What it holds, if the page tables that /proc shows for it are its own.
fn Sample.holding_as_shown(self) -> Holding {
  lasting_mapped = @lasting_mapped()
  lasting = @after.anonymous + lasting_mapped
  distinct_mapped = @distinct_mapped_at_end()
  lasting_distinct_mapped = min(lasting_mapped, distinct_mapped)

  // A page that it has given up since its sharing was read, or that it mapped after the reading
  // began, may have been counted in full for the others.
  unsettled = max(@sharing.resident - @after.resident(), 0) + (@after.mapped - lasting_mapped)
  private = (@sharing.private - unsettled).clamp(0, lasting)
  Holding {
    resident: @after.resident(),
    distinct: @after.anonymous + distinct_mapped,
    distinct_mapped,
    made: @made(),
    private,
    share: (@sharing.share - unsettled).clamp(0, lasting),
    not_private: max(@after.anonymous + lasting_distinct_mapped - private, 0),
    not_private_mapped: max(lasting_distinct_mapped - private, 0),
  }
}

// A process that borrows its parent's memory shows pages that are already counted for the parent.
// So it adds no more than it has touched.
fn Holding.of_borrower(self, touched: Kilobytes) -> Holding {
  Holding {
    ..self,
    private: min(@private, touched),
    share: min(@share, touched),
    not_private: 0,
    not_private_mapped: 0,
  }
}

// Whatever it has unmapped in the reading may have been its only mapping of those pages.
fn Sample.distinct_mapped_at_end(self) -> Kilobytes {
  unmapped = max(@before.mapped - @after.mapped, 0)
  (@distinct_mapped - unmapped).clamp(0, min(@before.mapped, @after.mapped))
}

// How much it's taken to have kept mapped throughout the reading.
fn Sample.lasting_mapped(self) -> Kilobytes {
  change = (@after.mapped - @before.mapped).abs()
  max(@after.mapped - change * turnover_per_change, 0)
}

// Only a fork's own past shows what it may have inherited. Its parent may have adopted it, or have
// freed those pages and reset its peak since.
fn Sample.made(self) -> Kilobytes {
  if not @entry.is_bare_fork { return @after.anonymous }

  max(@after.anonymous - (@most_inherited else @after.anonymous), 0)
}

// What its page faults come to, if none of them was for a huge page.
fn Sample.touched(self) -> Kilobytes { @entry.page_faults * page_kilobytes }

// A child of vfork, posix_spawn or clone(CLONE_VM) uses its parent's page tables, and then both
// show the same pages as private. So it has just as much mapped as its parent. A fork may too, if
// they do the same work, but it takes faults, shares pages that were written before it was forked,
// and leaves its parent free to run. It takes all three to be sure of that.
fn Sample.is_borrowed(self, origin: Sample?) -> Bool {
  parent = origin else return false
  is_plainly_a_fork = @entry.page_faults > max_faults_of_a_spawn
    and @sharing.shared_written > 0
    and not @is_parent_blocked
  not is_plainly_a_fork
    and min(@before.mapped, @after.mapped) <= max(parent.before.mapped, parent.after.mapped)
    and min(parent.before.mapped, parent.after.mapped) <= max(@before.mapped, @after.mapped)
}
