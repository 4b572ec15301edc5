// The batches or scans that a receiver keeps, under their numbers, until it's told to forget them.

must only panic explicitly

import sorted { SortedMap }

// A batch or a scan was asked for after its receiver had been told to forget it. The field has the
// number of either.
pub data Forgotten { batch: u64 }

pub Forgotten is Shown {
  fn text(self) -> Text { "batch or scan {@batch} has been forgotten" }
}

pub type Backlog<Item: Owned> {
  pub readonly items: SortedMap<u64, Item>,
  pub readonly first_kept: u64 = 0,
}
  claim @items.is_valid()
  // What's forgotten takes no memory.
  claim every entry in @items.entries() { entry.key >= @first_kept }

pub fn Backlog.new() -> Backlog<Item> { Backlog { items: SortedMap.new() } }

pub fn Backlog.has_forgotten(self, number: u64) -> Bool { number < @first_kept }

pub fn Backlog.get(self, number: u64) -> edit Item? { @items.get(number) }

pub fn Backlog.put(edit self, number: u64, take item: Item) {
  proved require number >= @first_kept

  _ = @items.put(number, item)
}

pub fn Backlog.forget_before(edit self, number: u64) {
  claim @first_kept == max(old @first_kept, number)
  claim every kept: u64 {
    if kept >= number { identical(@items.get(kept), (old @items).get(kept)) }
  }

  // `remove_range` would visit the whole map, even to remove one item.
  while @items.first() is some(oldest) and oldest.key < number {
    decreases @items.size

    _ = @items.pop_first()
  }

  @first_kept = max(@first_kept, number)
}
