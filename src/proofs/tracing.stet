// Why every edit can be traced to a draft or a change file, and every version to an edit.
part of world

spec fn adds_edit(before: [Edit], after: [Edit], author: Text, title: Text, text: Text?) -> Bool {
  after.last() is some(made)
    and identical(after, before + [made])
    and made.version.author == author
    and made.title == title
    and made.version.text == text
}

spec fn are_traced(edits: [Edit], ledger: Ledger, devices: Map<Text, Device>) -> Bool {
  are_consistent(edits)
    and ledger.is_genuine(edits)
    and (every made in edits { devices.has(made.version.author) })
    and every name, device in devices { device.name == name and device.answers_for(edits, ledger) }
}

proof fn a_step_is_traced(
  record: Record,
  edits: [Edit],
  step: Step,
  devices: Map<Text, Device>,
  updated: Map<Text, Device>,
) {
  require step.starts_from(record), are_traced(edits, record.ledger, devices)
  require step.before.answers_for(edits, record.ledger), is_update(devices, step.after, updated)

  claim are_traced(edits, step.added_to(record).ledger, updated)

  spec next = step.added_to(record).ledger
  a_download_is_right(record, step)
  a_step_explains_its_device(record, step)
  a_reply_loses_no_edit(step.before, step.reply, step.after, edits, record.ledger)
  prove every _, other in devices { other.answers_for(edits, next) }
}

proof fn an_edit_is_traced(
  ledger: Ledger,
  edits: [Edit],
  made: Edit,
  devices: Map<Text, Device>,
  updated: Map<Text, Device>,
) {
  require are_traced(edits, ledger, devices)
  require devices.get(made.version.author) is some(before)
    and updated.get(made.version.author) is some(after)
    and after.has_made(before, made)
    and after.stands_as(before)
    and is_update(devices, after, updated)

  claim are_traced(edits + [made], ledger, updated)

  spec author = made.version.author
  edits_stay_consistent(edits, devices[author].notes, made)
  an_edit_is_answered_for(devices[author], made, updated[author], edits, ledger)
  prove every name, other in devices {
    if name != author { other.answers_for(edits + [made], ledger) }
  }
}
