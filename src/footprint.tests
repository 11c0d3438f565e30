import ./procfs { Identity }

// A plain model of a job, which knows each page that each of its processes has. A page here stands
// for many real ones, so that up to 6 processes, which map it up to twice, can divide it exactly.
const faults_per_page = 6930
const page = faults_per_page * page_kilobytes
const max_processes = 6

type Slot = Int where 0 <= it <= 2
type View = Int where 0 <= it <= 5  // Views 3 to 5 show the same pages of a file as 0 to 2.
type Who = Int where 0 <= it < max_processes

type Action =
  | fork
  | vfork
  | exit
  | run_program
  | write(Slot)
  | free(Slot)
  | map(View)
  | unmap(View)
  | exit_to_grandparent

data Step { who: Who, action: Action }

data PageTable {
  anonymous: Map<Slot, Int> = Map(),  // Each page has a number from 100 up.
  files: Set<View> = Set(),
  own_file: Kilobytes = 1,  // It's under a page, and is normally another amount in each table.
}

data Task { entry: Entry, table: Int, is_borrowing: Bool = false }

type Model {
  tasks: List<Task> = [],
  tables: Map<Int, PageTable> = Map(),
  last_number: Int = 100,
  inheritances: Inheritances = Map(),
  // Each process has the same `own_file`, and each page is a huge one, which takes a single fault.
  are_alike: Bool = false,
}

fn Model.new() -> Model {
  first = Entry { identity: Identity { pid: 2, start_time: 0 }, parent: 1, group: 2, image: 2 }
  var model = Model { tasks: [Task { entry: first, table: 2 }] }
  model.tables[2] = PageTable {}
  for action in [Action.write(0), :write(1), :map(0)] { model.carry_out(Step { who: 0, action }) }
  model
}

fn Model.carry_out(edit self, step: Step) {
  at = step.who % @tasks.size
  task = copy @tasks[at]
  @last_number += 1
  number = @last_number
  match step.action {
    :exit => if @tasks.size > 1 { @tasks.remove(at) }
    :exit_to_grandparent => if @tasks.size > 1 and not @tasks.any(each => each.is_borrowing) {
      @tasks.remove(at)
      for edit each in @tasks {
        if each.entry.parent == task.entry.identity.pid { each.entry.parent = task.entry.parent }
      }
    }
    :run_program => {
      @tables[number] = @new_table()
      @tasks[at] = Task {
        entry: Entry { ..task.entry, is_bare_fork: false, image: number },
        table: number,
      }
    }
    _ if task.is_borrowing => {}
    :fork => {
      @tables[number] = PageTable { ..@new_table(), anonymous: @tables[task.table].anonymous }
      @add_child(task.entry, number)
    }
    :vfork => if @tasks.count(each => each.table == task.table) == 1 {
      @add_child(task.entry, task.table)
    }
    :write(slot) => {
      @tables[task.table].anonymous[slot] = number
      @tasks[at].entry.page_faults += if @are_alike { 1 } else { faults_per_page }
    }
    :free(slot) => _ = @tables[task.table].anonymous.swap_remove(slot)
    :map(view) => {
      @tables[task.table].files.add(view)
      @tasks[at].entry.page_faults += if @are_alike { 1 } else { faults_per_page }
    }
    :unmap(view) => _ = @tables[task.table].files.swap_remove(view)
  }
}

fn Model.add_child(edit self, parent: Entry, table: Int) {
  if @tasks.size == max_processes { return }

  entry = Entry {
    ..parent,
    identity: Identity { pid: @last_number, start_time: 0 },
    parent: parent.identity.pid,
    is_bare_fork: true,
    page_faults: if @are_alike { 17 } else { 0 },  // A fork in C takes 17 to get going.
  }

  @tasks.push(Task { entry, table, is_borrowing: table != @last_number })
}

// A page that's mapped twice is here twice, as it is in the kernel's counts.
fn Model.pages(self, table: Int) -> List<Int> {
  @tables[table].anonymous.values() + @tables[table].files.keys().map(view => view % 3)
}

fn Model.tables_in_use(self) -> List<Int> { Set.of(@tasks.map(task => task.table)).keys() }

fn Model.new_table(self) -> PageTable {
  var own_file = 1
  while not @are_alike and @tasks.any(task => @tables[task.table].own_file == own_file) {
    own_file += 1
  }

  PageTable { own_file }
}

fn Model.true_size(self) -> Kilobytes {
  Set.of(@tables_in_use().flat_map(table => @pages(table))).size * page
    + @tables_in_use().sum(table => @tables[table].own_file)
}

fn Model.usage(self, task: Task) -> Usage {
  table = @tables[task.table]
  Usage { anonymous: table.anonymous.size * page, mapped: table.files.size * page + table.own_file }
}

fn Model.sharing(self, task: Task) -> Sharing {
  all_pages = @tables_in_use().flat_map(table => @pages(table))
  sharers = @pages(task.table).map(each => all_pages.count(other => other == each))
  Sharing {
    resident: @usage(task).resident(),
    private: sharers.count(count => count == 1) * page + @tables[task.table].own_file,
    share: sharers.sum(count => page / count) + @tables[task.table].own_file,
    shared_written: sharers[..@tables[task.table].anonymous.size].count(count => count > 1) * page,
  }
}

fn Model.quick_reading(self) -> List<Sample> {
  @tasks.map(task => Sample.quick(task.entry, @usage(task), @inheritances.get(task.entry.identity)))
}

// Each of the steps comes just before the turn of the process that it's paired with, or at the end.
fn Model.close_reading(edit self, meanwhile: [(Who, Step)]) -> List<Sample> {
  var samples = @quick_reading()
  for turn, edit sample in samples {
    for (when, step) in meanwhile {
      if when == turn { @carry_out(step) }
    }

    task = @tasks.first_where(each => each.entry.identity == sample.entry.identity) else continue
    sample.sharing = @sharing(task)
    sample.is_parent_blocked =
      @tasks.any(each => each.is_borrowing and each.entry.parent == task.entry.parent)
    table = @tables[task.table]
    sample.distinct_mapped = Set.of(table.files.map(view => view % 3)).size * page + table.own_file
  }

  for (when, step) in meanwhile {
    if when >= samples.size { @carry_out(step) }
  }

  samples.filter_map(sample => {
    task = try @tasks.first_where(each => each.entry.identity == sample.entry.identity)
    if task.entry.image != sample.entry.image { return none }
    Sample { ..sample, after: @usage(task) }
  })
}

fn model_after(steps: [Step]) -> Model {
  var model = Model.new()
  for step in steps { model.carry_out(step) }
  model
}

test "a job that keeps still has each of its pages counted once" (steps: List<Step>) {
  var model = model_after(steps)
  expect size(model.quick_reading()) <= model.true_size()
  expect size(model.close_reading([])) == model.true_size()
}

// Slot 1 stands for what the loader writes in each program, and its forks then only read.
test "forks that look just like their parents have each of their pages counted" (
  steps: List<Step>,
) {
  var model = Model { ..Model.new(), are_alike: true }
  for each in steps {
    if each.action is :vfork | :write(1) | :free(1) { continue }
    model.carry_out(each)
    if each.action is :run_program { model.carry_out(step(each.who, :write(1))) }
  }

  expect size(model.close_reading([])) == model.true_size()
}

// Nothing in /proc shows that a process has swapped one mapped page for another (README.md), so in
// each reading the processes either map pages or unmap them.
test "a job is never taken to hold more than it does, whatever happens while it's read" (
  steps: List<Step>,
  meanwhile: List<(Who, Step)>,
  maps: Bool,
) {
  var model = model_after([Step { who: 0, action: :fork }] + steps)
  samples = model.close_reading(meanwhile.filter(((_, step)) => {
    if maps { step.action is not :unmap(_) } else { step.action is not :map(_) }
  }))

  expect size(samples) <= model.true_size()
}

test "what earlier readings have found never makes a page count twice" (
  rounds: List<(List<Step>, List<(Who, Step)>)>,
) {
  var model = model_after([step(0, :fork), step(1, :write(0))])
  for (steps, meanwhile) in rounds {
    for each in steps { model.carry_out(each) }
    expect size(model.quick_reading()) <= model.true_size()
    expect size(model.close_reading([])) == model.true_size()
    model.inheritances = inheritances(model.close_reading(meanwhile))
  }
}

fn step(who: Who, action: Action) -> Step { Step { who, action } }

test "workers' inherited pages count once, whatever their parents and they do next" (
  steps: List<Step>,
) {
  var model = model_after([step(0, :fork), step(1, :write(2)), step(1, :fork), step(1, :fork)])
  for worker in [2, 3] {
    model.carry_out(step(worker, :map(1)))
    model.carry_out(step(worker, :unmap(1)))
  }

  for each in steps {
    model.carry_out(each)
    expect size(model.quick_reading()) <= model.true_size()
    expect size(model.close_reading([])) == model.true_size()
  }
}

test "no two things that a fork or its parent does in a reading make a page count twice" {
  actions: List<Action> = [:fork, :exit, :run_program, :write(0), :free(0), :free(1), :map(0)]
  start: Action = each(:fork, :vfork)
  for first in actions {
    for second in actions {
      for choice in 0..36 {
        var model = model_after([step(0, :write(2)), step(0, start)])
        samples = model.close_reading([
          (choice % 3, step(choice / 9 % 2, first)),
          (choice / 3 % 3, step(choice / 18, second)),
        ])
        expect size(samples) <= model.true_size()
      }
    }
  }
}

// A process whose brief forks had nine tenths of the shares in its pages, and have gone.
fn amid_brief_forks(pid: Pid, kilobytes: Kilobytes, private: Kilobytes = 0) -> Sample {
  usage = Usage { anonymous: kilobytes, mapped: pid }
  Sample {
    entry: Entry { identity: Identity { pid, start_time: 0 }, parent: 0, group: 0 },
    before: usage,
    sharing: Sharing {
      resident: usage.resident(),
      private,
      share: private + (kilobytes - private) / 10,
    },
    after: usage,
    distinct_mapped: usage.mapped,
  }
}

// Makes it a fork of process 1.
fn Sample.forked(self, page_faults: Size) -> Sample {
  Sample { ..self, entry: Entry { ..@entry, parent: 1, is_bare_fork: true, page_faults } }
}

test "brief forks don't hide what separate programs have taken" {
  expect size([amid_brief_forks(1, 1000), amid_brief_forks(2, 5000)]) == 6002
}

test "brief forks don't hide what workers have taken since an earlier reading" {
  earlier = inheritances([2, 3].map(pid => amid_brief_forks(pid, 1001 - pid).forked(1)))
  workers = [2, 3].map(pid => {
    worker = amid_brief_forks(pid, 5001).forked(1000)
    Sample { ..worker, most_inherited: earlier.get(worker.entry.identity) }
  })

  expect size([amid_brief_forks(1, 1000)] + workers) == 9003
}

test "a parent's brief forks don't hide what a worker has rewritten" {
  worker = amid_brief_forks(2, 1000, private: 700).forked(1)
  expect size([amid_brief_forks(1, 1000), worker]) == 1701
}

test "a fork's swapped pages may still be inherited ones" {
  var worker = amid_brief_forks(2, 1000, private: 700).forked(1)
  worker.sharing.swapped = 5000
  expect inheritances([worker]).values() == [5302]
}

test "forks that are larger than their parent may still share it all" {
  var parent = amid_brief_forks(1, 1000), page_faults = 1000
  match each(0..4) {
    0 => {}                       // It has freed what they inherited.
    1 => parent.entry.image = 7   // It has run another program.
    2 => parent.after = Usage {}  // It has exited.
    else => page_faults = 0       // It has only adopted them.
  }

  workers = [2, 3].map(pid => amid_brief_forks(pid, 5000).forked(page_faults))
  expect size([parent] + workers) == 5003
}

// It has 1,000K of files to itself when its sharing is read.
fn mapper(pid: Pid, before: Kilobytes, after: Kilobytes) -> Sample {
  Sample {
    entry: Entry { identity: Identity { pid, start_time: 0 }, parent: 0, group: 0 },
    before: Usage { mapped: before },
    sharing: Sharing { resident: 1000, private: 1000, share: 1000 },
    after: Usage { mapped: after },
    distinct_mapped: 1000,
  }
}

test "workers that may have taken turns with one file don't add up, and steady readers do" {
  expect size([mapper(1, 1000, 900), mapper(2, 900, 1000)]) == 900
  expect size([mapper(1, 1000, 1000), mapper(2, 1000, 1000)]) == 2000
  expect size([mapper(1, 999, 1000), mapper(2, 999, 1000)]) == 2000 - 2 * 16
}
