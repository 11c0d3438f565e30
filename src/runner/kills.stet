// Keeps track of the attempts that are being killed, for an overrun or for their leftovers.
part of runner

// A process that can't be signaled is found again by the next poll.
fn Runner.kill(edit self, id: JobId) {
  // Either of these keeps the attempt from ending as done.
  proved require @attempts.has(id)
    and (@schedule.job(id).state is :stopping(_) or @attempts[id].killed_leftovers)

  if not @kills.has(id) and @attempts[id].family is some(members) {
    @kills[id] = Kill.begin(members)
  }
}

pub fn Runner.next_kill_step(self) -> MonotonicTime? {
  @kills.map((_, each) => each.next_step).min()
}

// Carries on with the kills that are under way. Call it after a poll or a reading, and again by
// `next_kill_step`.
pub fn Runner.advance_kills(edit self) {
  // The tracker has to be told last, since it kills in its own order.
  for id in kill.advance(edit @kills) {
    if @commands.child(id) is some(child) { _ = Exec.signal(child, :kill, true) }
  }
}
