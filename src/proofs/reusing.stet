// The terms in which a device's claims say that a compaction uploads no more than it has to.
part of device

// It puts a snapshot of just the change files that one at these paths covers.
spec fn is_needless(stage: Stage, paths: [Text]) -> Bool {
  stage is :putting(:snapshot(own), _) and any path in paths {
    // Only a proof's text can be over this size.
    path.size <= Size.max_items()
      and names.parse(path) is some(name)
      and is_snapshot_of(name, own.covers)
  }
}

// If the snapshot that's fetched here isn't verified, the device puts a new one.
spec fn checks_snapshot(stage: Stage) -> Bool { stage is :checking_snapshot(_, _) }
