// The rules in NOTES.md, for every world that a run can reach. Each rests on `files.refuses_cuts`.
part of world

spec fn World.stores(self, file: Download) -> Bool {
  is_path_of(file.path, file.name) and @network.storage.files.get(file.path) == file.contents
}

// The file decodes, and has each edit in this change file, or a later one that had seen it.
spec fn World.finds_in(self, file: Download, id: FileId) -> Bool {
  files.decode(file.name, file.contents) is some(notes)
    and @record.ledger.files.get(id) is some(changes)
    and notes.has_seen_all(changes)
}

// Rules 1 and 2. From the moment that a device asks to delete a file, storage always has another
// that's a snapshot of all its changes, and that has been read back whole.
pub proof fn a_deleted_file_stays_covered(world: World, path: Text, deleted: Name) {
  require files.refuses_cuts(), world.network.sent.has(:delete(path)), is_path_of(path, deleted)

  claim any file in world.record.downloads {
    world.stores(file)
      and file.name is :snapshot(snapshot)
      and snapshot.supersedes(deleted)
      and every id: FileId {
        if has_changes(deleted, id.author, id.number) { world.finds_in(file, id) }
      }
  }

  prove world.record.explains_requests(world.network.sent)
  prove deletes_are_justified(world.network.sent, world.record.downloads)

  if world.record.downloads.first_where(file => supersedes(file.name, deleted)) is some(verified) {
    spec heir = last_heir(world.record.downloads, verified)
    the_last_heir_is_stored(world, verified)
    superseding_is_an_order(heir.name, verified.name, deleted)
    prove supersedes(heir.name, deleted)
    prove every id: FileId {
      if has_changes(deleted, id.author, id.number) { has_changes(heir.name, id.author, id.number) }
    }
  }
}

// Whatever any device has read, or confirmed that it sent, can still be read from storage.
pub proof fn what_was_read_stays_stored(world: World, name: Text, id: FileId) {
  require files.refuses_cuts(), world.devices.get(name) is some(device) and device.has_read(id)

  claim any file in world.record.downloads { world.stores(file) and world.finds_in(file, id) }

  prove world.record.explains_device(world.devices[name], world.network.sent)

  if world.record.downloads.first_where(file => has_changes(file.name, id.author, id.number))
      is some(source) {
    the_last_heir_is_stored(world, source)
    prove has_changes(last_heir(world.record.downloads, source).name, id.author, id.number)
  }
}

// Follows snapshots that supersede one another, up to one that nothing does.
spec fn last_heir(downloads: [Download], file: Download) -> Download {
  claim identical(result, file)
    or (supersedes(result.name, file.name) and any held in downloads { identical(held, result) })
  claim not is_superseded(result.name, downloads)

  last = downloads.last() else return file
  heir = last_heir(downloads[..downloads.size - 1], file)
  if supersedes(last.name, heir.name) { last } else { heir }
}

proof fn superseding_is_an_order(first: Name, second: Name, third: Name) {
  about supersedes(first, second), supersedes(second, third)
  claim if supersedes(first, second) and supersedes(second, third) { supersedes(first, third) }
  claim not supersedes(first, first)
}

proof fn the_last_heir_is_stored(world: World, file: Download) {
  require files.refuses_cuts(), any held in world.record.downloads { identical(held, file) }

  claim world.stores(last_heir(world.record.downloads, file))
  claim every id: FileId {
    if has_changes(last_heir(world.record.downloads, file).name, id.author, id.number) {
      world.finds_in(last_heir(world.record.downloads, file), id)
    }
  }

  spec heir = last_heir(world.record.downloads, file)
  spec sent = world.network.sent
  prove world.record.explains_requests(sent)
  prove deletes_are_justified(sent, world.record.downloads)
    and were_whole(world.record.downloads, sent)
    and puts_are_right(sent, world.record.ledger)
  prove is_path_of(heir.path, heir.name) and sent.has(:put(heir.path, heir.contents))
  prove not sent.has(:delete(heir.path))
  prove world.network.keeps(heir.path)
  reading_a_file(world.record.ledger, heir.name, heir.contents, heir.contents)
}
