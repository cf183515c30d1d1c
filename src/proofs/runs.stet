// Why the rules hold throughout every run. `Record.explains` is true of a new world, and stays true
// whatever a device or the network does next.
part of world

// A file as storage has it, or once had it.
data StoredFile { name: Name, path: Text, contents: List<u8> }

// What has happened so far. `downloads` has every file that a device has downloaded whole.
spec data Record { ledger: Ledger, downloads: List<StoredFile> }

spec fn Record.empty() -> Record {
  Record { ledger: Ledger { files: SpecMap<FileId, Notes>() }, downloads: [] }
}

spec fn Record.after(
  self,
  before: Device,
  request: Request,
  reply: Reply,
  after: Device,
) -> Record {
  Record {
    ledger: after.entered_in(@ledger),
    downloads: @downloads + downloads_in(before, request, reply),
  }
}

spec fn downloads_in(device: Device, request: Request, reply: Reply) -> [StoredFile] {
  if device.downloaded(reply) is some(name)
      and request is :get(path)
      and reply is :contents(contents) {
    [StoredFile { name, path, contents }]
  } else {
    []
  }
}

spec fn Record.explains(self, devices: Map<Text, Device>, network: Network) -> Bool {
  (every name, device in devices {
    device.name == name and @explains_device(device, network.sent)
  })
    and (every name: Text { devices.has(name) or @has_nothing_by(name, network.sent) })
    and @explains_requests(network.sent)
    and every download in @downloads { network.keeps(download.path) }
}

spec fn Record.explains_device(self, device: Device, sent: [Request]) -> Bool {
  opaque
  device.agrees_with(@ledger) and knows_its_names(device, sent) and is_backed(device, @downloads)
}

spec fn Record.has_nothing_by(self, author: Text, sent: [Request]) -> Bool {
  opaque
  (every id: FileId {
    if @ledger.files.has(id) { id.author != author }
  })
    and every name: Name {
      if is_taken(name, sent) { name.author() != author }
    }
}

spec fn Record.explains_requests(self, sent: [Request]) -> Bool {
  opaque
  puts_are_right(sent, @ledger)
    and puts_never_differ(sent)
    and deletes_are_justified(sent, @downloads)
    and were_whole(@downloads, sent)
}

spec fn is_taken(name: Name, sent: [Request]) -> Bool {
  any request in sent { request is :put(path, _) and is_path_of(path, name) }
}

// The device won't put any name of its own a second time.
spec fn knows_its_names(device: Device, sent: [Request]) -> Bool {
  every name: Name {
    if is_taken(name, sent) and name.author() == device.name {
      device.has_chosen(name) and device.uploading() != name
    }
  }
}

// All that the device has read or verified was once whole in storage.
spec fn is_backed(device: Device, downloads: [StoredFile]) -> Bool {
  (every id: FileId {
    if device.has_read(id) {
      any download in downloads { has_changes(download.name, id.author, id.number) }
    }
  })
    and every snapshot: SnapshotName {
      if identical(device.verified(), some(snapshot)) or device.remembers(snapshot) {
        any download in downloads { identical(download.name, Name.snapshot(snapshot)) }
      }
    }
}

spec fn puts_are_right(sent: [Request], ledger: Ledger) -> Bool {
  opaque
  every request in sent {
    every name: Name {
      if request is :put(path, contents) and is_path_of(path, name) {
        ledger.vouches_for_file(name, contents)
      }
    }
  }
}

spec fn puts_never_differ(sent: [Request]) -> Bool {
  opaque
  every first in sent {
    every second in sent {
      if first is :put(path, contents) and second is :put(again, other) and path == again {
        contents == other
      }
    }
  }
}

spec fn is_superseded(name: Name, downloads: [StoredFile]) -> Bool {
  any download in downloads { supersedes(download.name, name) }
}

spec fn supersedes(first: Name, second: Name) -> Bool {
  opaque
  first is :snapshot(snapshot) and snapshot.supersedes(second)
}

spec fn deletes_are_justified(sent: [Request], downloads: [StoredFile]) -> Bool {
  opaque
  every request in sent {
    every name: Name {
      if request is :delete(path) and is_path_of(path, name) { is_superseded(name, downloads) }
    }
  }
}

spec fn were_whole(downloads: [StoredFile], sent: [Request]) -> Bool {
  opaque
  every file in downloads {
    is_path_of(file.path, file.name)
      and sent.has(:put(file.path, file.contents))
      and files.decode(file.name, file.contents) is not none
  }
}

// One request and its reply.
spec data Step {
  before: Device,
  request: Request,
  reply: Reply,
  after: Device,
  was: Network,
  now: Network,
}

spec fn Step.starts_from(self, record: Record) -> Bool {
  record.explains_device(@before, @was.sent)
    and record.explains_requests(@was.sent)
    and @before.asks(@request)
    and @now.follows(@was, @request, @reply)
    and @after.follows(@before, @reply)
}

spec fn Step.added_to(self, record: Record) -> Record {
  record.after(@before, @request, @reply, @after)
}

// A reply that decodes is the whole of an upload, which is in storage.
proof fn a_download_is_right(record: Record, step: Step) {
  require step.starts_from(record)

  claim step.before.can_trust(step.reply, record.ledger)
  claim every file in downloads_in(step.before, step.request, step.reply) {
    step.was.sent.has(:put(file.path, file.contents)) and step.now.keeps(file.path)
  }

  if step.before.downloaded(step.reply) is some(name)
      and step.request is :get(path)
      and step.reply is :contents(contents)
      and step.now.storage.files.get(path) is some(stored) {
    prove puts_are_right(step.was.sent, record.ledger) and puts_never_differ(step.was.sent)
    if step.now.sent.first_where(
      request => request is :put(target, whole) and target == path and stored.is_prefix_of(whole)
    ) is some(:put(_, whole)) {
      reading_a_file(record.ledger, name, whole, contents)
    }
  }
}

proof fn a_step_puts_the_right_file(record: Record, step: Step) {
  require step.starts_from(record)

  claim puts_are_right(step.now.sent, record.ledger), puts_never_differ(step.now.sent)

  prove puts_are_right(step.was.sent, record.ledger) and puts_never_differ(step.was.sent)

  if step.request is :put(path, contents) and step.before.uploading() is some(name) {
    prove every same: Name {
      if is_path_of(path, same) { record.ledger.vouches_for_file(same, contents) }
    } by {
      a_path_has_one_name(path, name, same)
      vouching_goes_by_name(record.ledger, name, same, contents)
    }
  }
}

proof fn a_step_takes_one_name(record: Record, step: Step, name: Name) {
  require step.starts_from(record), is_taken(name, step.now.sent), not is_taken(name, step.was.sent)

  claim name.author() == step.before.name and step.before.has_chosen(name)
}

proof fn a_step_deletes_justly(record: Record, step: Step) {
  require step.starts_from(record)

  claim deletes_are_justified(step.now.sent, step.added_to(record).downloads)

  prove deletes_are_justified(step.was.sent, record.downloads)

  if step.request is :delete(path) and step.before.verified() is some(snapshot) {
    prove every name: Name {
      every same: Name {
        if is_path_of(path, name) and is_path_of(path, same) and snapshot.supersedes(name) {
          supersedes(:snapshot(snapshot), same)
        }
      }
    } by {
      a_path_has_one_name(path, name, same)
    }

    prove is_backed(step.before, record.downloads)
  }

  prove deletes_are_justified(step.now.sent, record.downloads)
}

proof fn a_step_explains_its_device(record: Record, step: Step) {
  require step.starts_from(record)

  claim step.added_to(record).explains_device(step.after, step.now.sent)
  claim step.added_to(record).ledger.extends(record.ledger)

  a_download_is_right(record, step)
  stays_in_agreement(step.before, step.reply, step.after, record.ledger)
  prove every name: Name {
    if is_taken(name, step.now.sent) and not is_taken(name, step.was.sent) {
      step.before.has_chosen(name)
    }
  } by {
    a_step_takes_one_name(record, step, name)
  }

  prove knows_its_names(step.after, step.now.sent)
}

proof fn a_step_explains_its_request(record: Record, step: Step) {
  require step.starts_from(record)

  claim step.added_to(record).explains_requests(step.now.sent)

  spec next = step.added_to(record)
  a_download_is_right(record, step)
  a_step_puts_the_right_file(record, step)
  a_step_deletes_justly(record, step)
  vouching_lasts(record.ledger, next.ledger)
}

proof fn a_step_spares_a_download(record: Record, step: Step, file: StoredFile) {
  require step.starts_from(record),
    step.was.keeps(file.path),
    step.was.sent.has(:put(file.path, file.contents))

  claim step.now.keeps(file.path)
}

proof fn a_step_spares_another_device(record: Record, step: Step, other: Device) {
  require step.starts_from(record),
    other.name != step.before.name,
    record.explains_device(other, step.was.sent)

  claim step.added_to(record).explains_device(other, step.now.sent)

  agreement_lasts(other, record.ledger, step.added_to(record).ledger)
}

// Just this device has changed.
spec fn is_update(devices: Map<Text, Device>, device: Device, updated: Map<Text, Device>) -> Bool {
  every name: Text {
    identical(updated.get(name), if name == device.name { some(device) } else { devices.get(name) })
  }
}

proof fn a_step_is_explained(
  record: Record,
  step: Step,
  devices: Map<Text, Device>,
  updated: Map<Text, Device>,
) {
  require step.starts_from(record), record.explains(devices, step.was)
  require devices.has(step.before.name), is_update(devices, step.after, updated)

  claim step.added_to(record).explains(updated, step.now)

  spec next = step.added_to(record)
  a_download_is_right(record, step)
  a_step_explains_its_device(record, step)
  a_step_explains_its_request(record, step)
  prove every name, other in devices {
    if name != step.before.name { next.explains_device(other, step.now.sent) }
  } by {
    a_step_spares_another_device(record, step, other)
  }

  prove every file in record.downloads { step.now.keeps(file.path) } by {
    a_step_spares_a_download(record, step, file)
  }
}

proof fn a_local_change_is_explained(
  record: Record,
  sent: [Request],
  before: Device,
  after: Device,
) {
  require after.stands_as(before)

  claim if record.explains_device(before, sent) { record.explains_device(after, sent) }
}
