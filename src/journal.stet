// Says which pages have been copied to the spare, and between which two of the job's writes.
import ./page_set { Group, group_pages, has_page }

// Some pages of one group, copied when the background job had made `writes_done` writes.
pub data Delivery { bits: u64, writes_done: Size }

// Each group's deliveries are in the order that they were made.
pub data Journal { by_group: List<List<Delivery>> }

pub fn Journal.new(page_count: Size) -> Journal {
  Journal { by_group: List.filled(page_count.ceil_div(group_pages), List<Delivery>()) }
}

// How many writes had been made when the page was last copied, or none if it never was.
pub spec fn Journal.last_copy(self, page: Size) -> Size? {
  last_with(try @by_group.get(page / group_pages), page)
}

spec fn last_with(deliveries: [Delivery], page: Size) -> Size? {
  last = try deliveries.last()
  if has_page(last.bits, page) { return last.writes_done }
  last_with(deliveries[..deliveries.size - 1], page)
}

pub fn Journal.add(edit self, group: Group, writes_done: Size) {
  claim every page: Size {
    @last_copy(page) == if group.has(page) { some(writes_done) } else { (old self).last_copy(page) }
  }

  @by_group[group.number].push(Delivery { bits: group.bits, writes_done })
}
