// The descriptions of one scan that have arrived.

must only panic explicitly

import ./band { Side }
import ./coder { Coders }
import ./heard { Description, Heard }
import ./packet { Refusal }
import ./reading { Reading }
import ./scan_part { Part }

// Each part is kept under its number. One that hasn't been heard from takes no memory.
pub type Scan { pub readonly checksum: u32, pub readonly parts: Map<u16, Heard> }

// Whether each part that it has can be decoded, and came with the scan's checksum.
pub spec fn Scan.is_valid(self, layout: [Part]) -> Bool {
  every part, known in @parts {
    part < layout.size
      and known.is_valid(layout[part], layout[part].coders.size)
      and known.checksum == @checksum
  }
}

// Whether each description that it has was made from these values.
pub spec fn Scan.is_of(self, layout: [Part], values: [F64]) -> Bool {
  every number, known in @parts {
    layout.get(number) is some(part)
      and part.end() <= values.size
      and known.is_of(part, values[part.first..part.end()])
  }
}

pub spec fn Scan.has_side(self, part: u16, side: Side) -> Bool {
  @parts.get(part) is some(known) and known.indexes(side) is not none
}

// What's known of one of a part's channels.
pub spec fn Scan.known_reading(self, layout: [Part], part: u16, i: Int) -> Reading {
  require @is_valid(layout), part < layout.size, 0 <= i < layout[part].coders.size

  known = @parts.get(part) else return :missing
  known.known_reading(layout[part], layout[part].coders.size, i)
}

// Whether a description is of one part of a scan with these values.
pub spec fn is_made_from(description: Description, part: Part, values: [F64]) -> Bool {
  part.end() <= values.size
    and part.gives(description.indexes, description.side, values[part.first..part.end()])
}

// Starts a scan from the first of its descriptions to arrive.
internal fn Scan.new(layout: [Part], part: u16, take description: Description) -> Scan
    fails Refusal {
  proved require part < layout.size, description.indexes.size == layout[part].coders.size

  var started = Scan { checksum: description.content_checksum, parts: Map() }
  started.add(layout, part, description)
  started
}

// Adds a description of any part, which may be a duplicate.
internal fn Scan.add(edit self, layout: [Part], part: u16, take description: Description)
    fails Refusal {
  proved require @is_valid(layout)
  proved require part < layout.size, description.indexes.size == layout[part].coders.size

  claim @is_valid(layout), @checksum == old @checksum
  claim if old description.content_checksum != @checksum { fails :conflict }
  claim if fails { identical(self, old self) }
  claim every other: u16 {
    other == part or @parts.get(other) == (old @parts).get(other)
  }

  claim if succeeds {
    every side: Side {
      @has_side(part, side) == (side == old description.side or (old self).has_side(part, side))
    }
  }

  // A description of the values that the scan was made from is always added.
  claim every values: List<F64> {
    if (old self).is_of(layout, values)
        and is_made_from(old description, layout[part], values)
        and old description.content_checksum == @checksum {
      succeeds and @is_of(layout, values)
    }
  }

  claim every i in 0..layout[part].coders.size {
    @known_reading(layout, part, i).refines((old self).known_reading(layout, part, i))
  }

  // This tells another scan with the same number apart, even in a part that hasn't arrived yet.
  if description.content_checksum != @checksum { fail :conflict }
  if edit @parts.get(part) is some(known) {
    known.add(layout[part], description)
  } else {
    @parts[part] = Heard(layout[part], description)
  }
}
