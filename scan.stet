// The descriptions of one scan that have arrived.

must only panic explicitly

import ./batch { Batch, Description }
import ./packet { Refusal }
import ./scan_part { Part }

// Each part is a Batch, under its number. One that hasn't been heard from takes no memory.
pub type Scan { pub readonly checksum: u32, pub readonly parts: Map<u16, Batch> }

// Starts a scan from the first of its descriptions to arrive.
internal fn Scan.new(layout: [Part], part: u16, take description: Description) -> Scan
    fails Refusal {
  var started = Scan { checksum: description.batch_checksum, parts: Map() }
  started.add(layout, part, description)
  started
}

// Adds a description of any part, which may be a duplicate.
internal fn Scan.add(edit self, layout: [Part], part: u16, take description: Description)
    fails Refusal {
  // This tells another scan with the same number apart, even in a part that hasn't arrived yet.
  if description.batch_checksum != @checksum { fail :conflict }
  if edit @parts.get(part) is some(known) {
    known.add(layout[part], description)
  } else {
    @parts[part] = Batch(layout[part], description)
  }
}
