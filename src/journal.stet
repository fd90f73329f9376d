// Says which pages have been copied to the spare, and between which two of the job's writes.
import ./page_set { Group, group_pages }

// Some pages of one group, copied when the background job had made `writes_done` writes.
pub data Delivery { bits: u64, writes_done: Size }

// Each group's deliveries are in the order that they were made.
pub data Journal { by_group: List<List<Delivery>> = [] }

pub fn Journal.new(page_count: Size) -> Journal {
  Journal { by_group: List.filled(page_count.ceil_div(group_pages), List<Delivery>()) }
}

pub fn Journal.add(edit self, group: Group, writes_done: Size) {
  @by_group[group.number].push(Delivery { bits: group.bits, writes_done })
}
