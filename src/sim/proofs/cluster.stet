// What stays true of a cluster from one job to the next, so that no node is ever wrong.
part of cluster

// A message in flight comes from a request that its node really made.
spec fn Job.is_genuine(self, machines: [Machine], faults: Faults, now: Int) -> Bool {
  match self {
    :deliver_request(index, _, id, attempt) =>
      0 <= index < machines.size and machines[index].has_asked(id, attempt)
    :deliver_reply(index, reply) =>
      0 <= index < machines.size and machines[index].is_genuine(reply, faults, now)
    :boot(_) | :crash(_) | :crash_at_random(_) | :end_crash(_) | :wake(_) | :ask_again(_) => true
  }
}

spec fn Cluster.may_do(self, job: Job) -> Bool {
  not @plan.is_fair() or job.is_genuine(@machines, @plan.faults, @now)
}

spec fn Cluster.is_right(self, reported: Event?) -> Bool {
  not (@plan.is_fair() and reported is some(event) and (event.is_wrong() or event.is_dispute()))
}
