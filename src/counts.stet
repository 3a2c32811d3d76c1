// Counts goods by item, be they sold, delivered or still awaited.
import ./records { Line, Packed }

type Count = Int where it >= 0

pub type Counts { by_item: Map<Text, Count> }

pub spec fn packed_of(contents: [Packed], item: Text) -> Int {
  contents.sum(packed => if packed.item == item { packed.quantity } else { 0 })
}

pub spec fn quantity_of(lines: [Line], item: Text) -> Int {
  claim result >= 0

  lines.sum(line => if line.item == item { line.quantity } else { 0 })
}

pub fn Counts.new() -> Counts {
  claim every item: Text { result.count(item) == 0 }

  Counts { by_item: Map() }
}

pub fn Counts.sold_on(lines: [Line]) -> Counts {
  claim every item: Text { result.count(item) == quantity_of(lines, item) }

  var sold = Counts()
  for at, line in lines {
    invariant every item: Text { sold.count(item) == quantity_of(lines[..at], item) }

    sold.by_item.get_or_insert(line.item, 0) += line.quantity
  }

  sold
}

// Pricing goods calls this for each item, each time that pruning tries a list.
pub inline fn Counts.count(self, item: Text) -> Int {
  claim result >= 0

  @by_item.get(item) else 0
}

pub fn Counts.add_parcel(edit self, contents: [Packed]) {
  claim every item: Text {
    @count(item) == (old self).count(item) + packed_of(contents, item)
  }

  for packed in contents { @by_item.get_or_insert(packed.item, 0) += packed.quantity }
}

pub fn Counts.add(edit self, more: Counts) {
  claim every item: Text { @count(item) == (old self).count(item) + more.count(item) }

  for item, count in more.by_item { @by_item.get_or_insert(item, 0) += count }
}

// No count goes below 0.
pub fn Counts.take_off(edit self, gone: Counts) {
  claim every item: Text {
    @count(item) == max((old self).count(item) - gone.count(item), 0)
  }

  for item, count in gone.by_item {
    if edit @by_item.get(item) is some(left) { left = max(left - count, 0) }
  }
}

pub fn Counts.raise_to(edit self, least: Counts) {
  claim every item: Text {
    @count(item) == max((old self).count(item), least.count(item))
  }

  for item, count in least.by_item { @by_item[item] = max(@count(item), count) }
}
