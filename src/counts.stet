// Version vectors, which hold a count for each device. They say which edits of a note a version has
// seen, and which change files a snapshot covers.

// Names go into file paths, so they can't hold the characters that separate a path's parts.
pub type DeviceName = Text where is_device_name(it)

pub fn is_device_name(text: Str) -> Bool {
  text.size > 0 and text.bytes.all(byte => byte is 'a'..='z' | 'A'..='Z' | '0'..='9' | '-' | '_')
}

// A device numbers its edits and its files from 1.
pub type Number = Int where it >= 1

pub data Counts { by_device: Map<Text, Number> = Map() }

pub fn Counts.of(self, device: Str) -> Int { @by_device.get(device) else 0 }

// No device's count is lower in `more` than in `less`.
pub spec fn is_at_least(more: Counts, less: Counts) -> Bool {
  every device, count in less.by_device { more.of(device) >= count }
}

pub fn Counts.includes(self, other: Counts) -> Bool {
  claim result == is_at_least(self, other)

  other.by_device.all((device, count) => @of(device) >= count)
}

pub proof fn equal_if_each_includes(first: Counts, second: Counts) {
  require is_at_least(first, second), is_at_least(second, first)

  claim first == second
}

// Raises a device's count to `count`, unless it's already higher.
pub fn Counts.raise(edit self, device: Str, count: Number) {
  if count > @of(device) { @by_device[device] = count }
}

pub fn Counts.raise_all(edit self, other: Counts) {
  claim every device: Text { @of(device) == max((old self).of(device), other.of(device)) }

  for device, count in other.by_device { @raise(device, count) }
}

// In order of the devices' names, so that equal counts are always written the same way.
pub fn Counts.in_order(self) -> List<(Text, Number)> {
  claim every entry in result { @by_device.get(entry.0) == entry.1 }
  claim every device, count in @by_device {
    any entry in result { entry.0 == device and entry.1 == count }
  }

  @by_device.map((device, count) => (copy device, count)).sorted()
}
