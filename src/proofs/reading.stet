// Why a sync neither stops reading too soon, nor goes on forever.
part of device

// Rule 7, with what has to hold on the way there. World claims this of every device.
pub spec fn Device.reads_thoroughly(self) -> Bool {
  opaque
  match @activity {
    :crashed(_) | :gave_up(_) => true
    :idle => @has_read_enough()
    :busy(job) => @is_thorough_at(job.stage)
  }
}

spec fn Device.has_read_enough(self) -> Bool {
  @listings.size == 3 or leaves_only(@history, @name, @listings, [], [])
}

spec fn Device.is_thorough_at(self, stage: Stage) -> Bool {
  match stage {
    :listing(number) => number == @listings.size + 1 and number <= 3
    :downloading(queue, pass) => @is_thorough_in(pass, queue)
    else => @has_read_enough()
  }
}

spec fn Device.is_thorough_in(self, pass: Pass, queue: [Name]) -> Bool {
  pass.number == @listings.size
    and pass.number <= 3
    and leaves_only(@history, @name, @listings, queue, pass.lost)
}

spec fn Device.stays_thorough(self, next: Next) -> Bool {
  if next.stage() is some(stage) { @is_thorough_at(stage) } else { @has_read_enough() }
}

// The device has read each file in the last of these listings, unless it's in `queue` or `lost`.
spec fn leaves_only(
  history: History,
  device: Text,
  listings: [Reply],
  queue: [Name],
  lost: [Name],
) -> Bool {
  opaque
  every name: Name {
    if listings.last() is some(reply) and is_listed(name, reply) {
      history.has_all_from_others(name, device) or is_among(name, queue) or is_among(name, lost)
    }
  }
}

spec fn is_listed(name: Name, reply: Reply) -> Bool {
  opaque
  reply is :listing(paths) and any path in paths {
    // Only a proof's text can be over this size.
    path.size <= Size.max_items() and identical(names.parse(path), some(name))
  }
}

spec fn is_among(name: Name, others: [Name]) -> Bool {
  opaque
  any other in others { identical(other, name) }
}

// Rule 8. An answer to a sync's listing or download brings it nearer the end of its reading, or
// ends that, and then it sends its edits.
spec fn Device.has_moved_on(self, stage: Stage) -> Bool {
  match @activity {
    :crashed(_) | :gave_up(_) => false
    :idle => @has_sent_all()
    :busy(job) => is_further(job.stage, stage) or (follows_sync(job.stage) and @has_sent_all())
  }
}

spec fn Device.moves_on(self, stage: Stage, next: Next) -> Bool {
  (next is :advance(later) and is_further(later, stage)) or (next is :synced and @has_sent_all())
}

spec fn is_reading(stage: Stage) -> Bool { stage is :listing(_) | :downloading(_, _) }

// The ways in which a compaction can go on from its sync.
spec fn follows_sync(stage: Stage) -> Bool {
  stage is :putting(_, _) | :checking_snapshot(_, :listed) | :listing_again(_)
}

// No chain of these goes on forever, since there are three passes and each one's queue shrinks.
spec fn is_further(later: Stage, earlier: Stage) -> Bool {
  match (earlier, later) {
    (:listing(number), :downloading(_, pass)) => pass.number == number
    (:downloading(queue, pass), :downloading(rest, same)) =>
      same.number == pass.number and rest.size < queue.size
    (:downloading(_, pass), :listing(number)) => pass.number < number <= 3
    else => later is :putting(:changes(_), _)
  }
}
