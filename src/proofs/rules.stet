// The rules in NOTES.md, for every world that a run can reach.
part of world

spec fn World.stores(self, file: StoredFile) -> Bool {
  is_path_of(file.path, file.name) and @network.storage.files.get(file.path) == file.contents
}

// The file decodes, and has each edit in this change file, or a later one that had seen it.
spec fn World.finds_in(self, file: StoredFile, id: FileId) -> Bool {
  files.decode(file.name, file.contents) is some(notes)
    and @record.ledger.files.get(id) is some(changes)
    and notes.has_seen_all(changes)
}

// Rules 1 and 2. From the moment that a device asks to delete a file, storage always has another
// that's a snapshot of all its changes, and that has been read back whole.
pub proof fn a_deleted_file_stays_covered(world: World, path: Text, deleted: Name) {
  require world.network.sent.has(:delete(path)), is_path_of(path, deleted)

  claim any file in world.record.downloads {
    world.stores(file)
      and file.name is :snapshot(snapshot)
      and snapshot.supersedes(deleted)
      and every id: FileId {
        if has_changes(deleted, id.author, id.number) { world.finds_in(file, id) }
      }
  }

  if world.record.downloads.first_where(file => supersedes(file.name, deleted)) is some(verified) {
    spec heir = last_heir(world.record.downloads, verified)
    the_last_heir_is_stored(world, verified)

    // The heir supersedes all that the verified snapshot did.
    superseding_is_an_order(heir.name, verified.name, deleted)
    prove supersedes(heir.name, deleted)
  }
}

// Rule 3. Whatever was listed, a device has each version in the change files that it has read, or
// a later one. And all that it has, deletions included, is an edit that the script made.
pub proof fn only_an_edit_removes_a_text(world: World, name: Text, title: Text, version: Version) {
  require world.devices.has(name)

  spec device = world.devices[name]
  claim are_genuine(device.notes, world.edits)
  claim every id: FileId {
    if device.has_read(id)
        and world.record.ledger.files.get(id) is some(file)
        and file.has_copy(title, version) {
      survives_in(device.notes, title, version)
    }
  }

  copies_are_seen(title)
  just_the_latest_are_held(world.edits, device.notes, title, version)
}

// Rule 4. Any snapshot in storage that decodes has exactly those versions of its change files that
// no other version in them replaces.
pub proof fn a_snapshot_is_exact(world: World, file: StoredFile, title: Text, version: Version) {
  require world.stores(file)

  spec ledger = world.record.ledger
  claim if file.name is :snapshot(snapshot)
      and files.decode(file.name, file.contents) is some(notes) {
    notes.has_copy(title, version)
      == (ledger.has_among(snapshot.covers, title, version) and not any later: Version {
        ledger.has_among(snapshot.covers, title, later) and later.replaces(version)
      })
  }

  if file.name is :snapshot(snapshot) and files.decode(file.name, file.contents) is some(notes) {
    a_stored_file_is_good(world, file)
    just_the_latest_are_held(world.edits, notes, title, version)
    copies_are_seen(title)
  }
}

// Rule 5. Each edit, or a later one that replaces it, is waiting on its device to be sent, or can
// be read from storage.
pub proof fn no_edit_is_lost(world: World, index: Size) {
  require index < world.edits.size

  spec made = world.edits[index]
  claim (world.devices.get(made.version.author) is some(device) and device.has_yet_to_send(made))
    or any file in world.record.downloads {
      world.stores(file)
        and files.decode(file.name, file.contents) is some(notes)
        and survives_in(notes, made.title, made.version)
    }

  spec author = made.version.author
  spec ledger = world.record.ledger
  an_edit_waits_or_is_confirmed(world.devices[author], world.edits, ledger, made)
  prove every id: FileId {
    if world.devices[author].has_read(id) {
      any file in world.record.downloads { world.stores(file) and world.finds_in(file, id) }
    }
  } by {
    what_was_read_stays_stored(world, author, id)
  }

  prove every file in world.record.downloads {
    if world.stores(file)
        and files.decode(file.name, file.contents) is some(notes)
        and notes.has_seen(made.title, made.version) {
      survives_in(notes, made.title, made.version)
    }
  } by {
    a_stored_file_is_good(world, file)
    if files.decode(file.name, file.contents) is some(notes) {
      what_was_seen_survives(world.edits, notes, made.title, made.version)
    }
  }
}

// Rule 5. A device's next edit replaces an earlier one of the same note just if it has seen that.
pub proof fn only_what_was_seen_is_replaced(world: World, name: Text, index: Size, text: Text?) {
  require world.devices.has(name), index < world.edits.size

  spec earlier = world.edits[index]
  spec device = world.devices[name]
  claim if device.next_edit(earlier.title, text) returns next {
    next.version.replaces(earlier.version) == device.notes.has_seen(earlier.title, earlier.version)
  }

  if device.next_edit(earlier.title, text) returns next {
    a_new_edit_fits(world.edits, device.notes, next.version, earlier)
  }
}

// Rule 6. Once every device has sent its edits, one that has read their files has exactly the
// versions that no edit replaces. That syncing gets there is only tested.
pub proof fn synced_devices_agree(world: World, name: Text, title: Text, version: Version) {
  require world.devices.has(name)
  require every author, device in world.devices {
    device.has_sent_all() and every id: FileId {
      if id.author == author and device.has_read(id) { world.devices[name].has_read(id) }
    }
  }

  spec notes = world.devices[name].notes
  claim notes.has_copy(title, version)
    == (was_made(world.edits, title, version) and not any later: Version {
      was_made(world.edits, title, later) and later.replaces(version)
    })

  prove world.devices[name].answers_for(world.edits, world.record.ledger)
  prove every made in world.edits { notes.has_seen(made.title, made.version) } by {
    spec author = world.devices[made.version.author]
    prove world.record.explains_device(author, world.network.sent)
    an_edit_waits_or_is_confirmed(author, world.edits, world.record.ledger, made)
  }

  just_the_latest_are_held(world.edits, notes, title, version)
  prove every other: Version {
    if was_made(world.edits, title, other) { notes.has_seen(title, other) }
  }
}

// A file in storage that decodes holds what its name says, and only edits that the script made.
pub proof fn a_stored_file_is_good(world: World, file: StoredFile) {
  require world.stores(file)

  claim if files.decode(file.name, file.contents) is some(notes) {
    world.record.ledger.vouches_for(file.name, notes) and are_genuine(notes, world.edits)
  }

  spec sent = world.network.sent
  if sent.first_where(
    request => request is :put(path, whole)
      and path == file.path
      and file.contents.is_prefix_of(whole)
  ) is some(:put(_, whole)) {
    reading_a_file(world.record.ledger, file.name, whole, file.contents)
  }

  if files.decode(file.name, file.contents) is some(notes) {
    a_good_file_is_genuine(world.record.ledger, world.edits, file.name, notes)
  }
}

// Whatever any device has read, or confirmed that it sent, can still be read from storage.
pub proof fn what_was_read_stays_stored(world: World, name: Text, id: FileId) {
  require world.devices.get(name) is some(device) and device.has_read(id)

  claim any file in world.record.downloads { world.stores(file) and world.finds_in(file, id) }

  prove world.record.explains_device(world.devices[name], world.network.sent)

  if world.record.downloads.first_where(file => has_changes(file.name, id.author, id.number))
      is some(source) {
    the_last_heir_is_stored(world, source)
    spec heir = last_heir(world.record.downloads, source)
    prove has_changes(heir.name, id.author, id.number)

    // The file that was read may be gone, but its last heir isn't.
    prove world.stores(heir)
      and world.finds_in(heir, id)
      and any held in world.record.downloads { identical(held, heir) }
  }
}

// Follows snapshots that supersede one another, up to one that nothing does.
spec fn last_heir(downloads: [StoredFile], file: StoredFile) -> StoredFile {
  claim identical(result, file)
    or (supersedes(result.name, file.name) and any held in downloads { identical(held, result) })
  claim not is_superseded(result.name, downloads)

  last = downloads.last() else return file
  heir = last_heir(downloads[..downloads.size - 1], file)
  if supersedes(last.name, heir.name) { last } else { heir }
}

proof fn superseding_is_an_order(first: Name, second: Name, third: Name) {
  about supersedes(first, second), supersedes(second, third)
  claim if supersedes(first, second) and supersedes(second, third) { supersedes(first, third) }
  claim not supersedes(first, first)
}

proof fn the_last_heir_is_stored(world: World, file: StoredFile) {
  require any held in world.record.downloads { identical(held, file) }

  claim world.stores(last_heir(world.record.downloads, file))
  claim every id: FileId {
    if has_changes(last_heir(world.record.downloads, file).name, id.author, id.number) {
      world.finds_in(last_heir(world.record.downloads, file), id)
    }
  }

  spec heir = last_heir(world.record.downloads, file)
  spec sent = world.network.sent
  prove deletes_are_justified(sent, world.record.downloads)
    and were_whole(world.record.downloads, sent)
    and puts_are_right(sent, world.record.ledger)
  prove is_path_of(heir.path, heir.name) and sent.has(:put(heir.path, heir.contents))

  // Nothing supersedes it, so nobody has asked to delete it.
  prove not sent.has(:delete(heir.path))
  reading_a_file(world.record.ledger, heir.name, heir.contents, heir.contents)
}
