// Says which pages have been copied to the spare, and between which two of the job's writes.
import ./page_set { Group, group_pages, has_page }

// Some pages of one group, copied when the background job had made `writes_done` writes.
pub data Delivery { bits: u64, writes_done: Size }

// Each group's deliveries are in the order that they were made.
pub data Journal { by_group: List<List<Delivery>> }

pub fn Journal.new(page_count: Size) -> Journal {
  Journal { by_group: List.filled(page_count.ceil_div(group_pages), List<Delivery>()) }
}

// How many writes had been made when the page was last copied, or none if it never was.
pub spec fn Journal.last_copy(self, page: Size) -> Size? {
  last_with(try @by_group.get(page / group_pages), page)
}

spec fn last_with(deliveries: [Delivery], page: Size) -> Size? {
  last = try deliveries.last()
  if has_page(last.bits, page) { return last.writes_done }
  last_with(deliveries[..deliveries.size - 1], page)
}

// The same, of the copies that were made before the write with this number.
pub spec fn last_before(deliveries: [Delivery], page: Size, writes: Size) -> Size? {
  claim if result is some(copied) { copied <= writes }

  last = try deliveries.last()
  if has_page(last.bits, page) and last.writes_done <= writes { return last.writes_done }
  last_before(deliveries[..deliveries.size - 1], page, writes)
}

pub spec fn Journal.last_copy_before(self, page: Size, writes: Size) -> Size? {
  last_before(try @by_group.get(page / group_pages), page, writes)
}

// Whether each group's deliveries are in order, and none is from later than this.
pub spec fn Journal.is_in_order(self, writes: Size) -> Bool {
  every deliveries in @by_group {
    every j, later in deliveries {
      later.writes_done <= writes
        and every i in 0..j { deliveries[i].writes_done <= later.writes_done }
    }
  }
}

pub proof fn no_copy_is_later(journal: Journal, page: Size, writes: Size) {
  require journal.is_in_order(writes)
  claim journal.last_copy_before(page, writes) == journal.last_copy(page)

  if journal.by_group.get(page / group_pages) is some(deliveries) {
    prove every end in 0..=deliveries.size {
      last_before(deliveries[..end], page, writes) == last_with(deliveries[..end], page)
    }
  }
}

pub fn Journal.add(edit self, group: Group, writes_done: Size) {
  claim every page: Size {
    @last_copy(page) == if group.has(page) { some(writes_done) } else { (old self).last_copy(page) }
  }

  claim if (old self).is_in_order(writes_done) { @is_in_order(writes_done) }

  @by_group[group.number].push(Delivery { bits: group.bits, writes_done })
}
