// A set of pages with one bit for each, which is read and edited a group of 64 pages at a time.

pub const group_pages = 64

// Some of the pages from `number * 64` on, with the first of them in the lowest bit.
pub data Group { number: Size, bits: u64 }

pub inline fn Group.has(self, page: Size) -> Bool {
  page / group_pages == @number and (@bits & bit_of(page)) != 0
}

pub inline fn bit_of(page: Size) -> u64 { u64(1) << (page % group_pages) }

pub data PageSet { words: List<u64> }

// An empty set, with room for this many pages.
pub fn PageSet.empty(page_count: Size) -> PageSet {
  PageSet { words: List.filled(page_count.ceil_div(group_pages), u64(0)) }
}

pub inline fn PageSet.has(self, page: Size) -> Bool {
  page / group_pages < @words.size and (@words[page / group_pages] & bit_of(page)) != 0
}

pub inline fn PageSet.add(edit self, page: Size) { @words[page / group_pages] |= bit_of(page) }

pub fn PageSet.add_range(edit self, from: Size, to: Size) {
  var page = from
  while page < to {
    number = page / group_pages
    end = min(to, (number + 1) * group_pages)
    @words[number] |= (u64.max_value() >> (group_pages - (end - page))) <<% (page % group_pages)
    page = end
  }
}

pub simd fn PageSet.add_all(edit self, other: PageSet) {
  require other.words.size == @words.size

  for number, bits in other.words { @words[number] |= bits }
}

pub simd fn PageSet.count(self) -> Size { @words.sum(bits => bits.count_ones()) }

// The set's pages from `page` on, in the first group that has any.
pub fn PageSet.first_group_from(self, page: Size) -> Group? {
  var wanted = u64.max_value() <<% (page % group_pages)
  for number in page / group_pages..@words.size {
    bits = @words[number] & wanted
    if bits != 0 { return Group { number, bits } }
    wanted = u64.max_value()
  }

  none
}

pub fn PageSet.remove_group(edit self, group: Group) { @words[group.number] &= ~group.bits }

// The groups that have any of the set's pages.
pub fn PageSet.groups(self) -> List<Group> {
  var groups = List<Group>()
  for number, bits in @words {
    if bits != 0 { groups.push(Group { number, bits }) }
  }

  groups
}
