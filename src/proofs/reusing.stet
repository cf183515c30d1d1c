// The terms in which a device's claims say that a compaction uploads no more than it has to.
part of device

// After this reply, a job holds just the names in its sync's latest listing.
spec fn keeps_listing(stage: Stage, reply: Reply, before: [Name], after: [Name]) -> Bool {
  if stage is :listing(_) and reply is :listing(_) {
    every name: Name { is_among(name, after) == is_listed(name, reply) }
  } else {
    identical(after, before)
  }
}

// It puts a snapshot of just the change files that a listed one covers.
spec fn is_needless(stage: Stage, listed: [Name]) -> Bool {
  stage is :putting(:snapshot(own), _) and any name in listed { is_snapshot_of(name, own.covers) }
}

// If the snapshot that's fetched here isn't verified, the device puts a new one.
spec fn checks_snapshot(stage: Stage) -> Bool { stage is :checking_snapshot(_, _) }
