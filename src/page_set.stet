// A set of pages with one bit for each, which is read and edited a group of 64 pages at a time.

pub const group_pages = 64

// Some of the pages from `number * 64` on, with the first of them in the lowest bit.
pub data Group { number: Size, bits: u64 }

pub inline fn Group.has(self, page: Size) -> Bool {
  page / group_pages == @number and has_page(@bits, page)
}

// Whether the bits of the page's own group have it.
pub inline fn has_page(bits: u64, page: Size) -> Bool { ((bits >> (page % group_pages)) & 1) == 1 }

pub spec fn pages_in_all(groups: [Group]) -> Int { groups.sum(group => group.bits.count_ones()) }

pub data PageSet { words: List<u64> }

// An empty set, with room for this many pages.
pub fn PageSet.empty(page_count: Size) -> PageSet {
  claim result.count() == 0

  PageSet { words: List.filled(page_count.ceil_div(group_pages), u64(0)) }
}

pub inline fn PageSet.has(self, page: Size) -> Bool {
  page / group_pages < @words.size and has_page(@words[page / group_pages], page)
}

// Whether it has all that `earlier` had, and the same room.
pub spec fn PageSet.has_grown_from(self, earlier: PageSet) -> Bool {
  @words.size == earlier.words.size and every page: Size {
    if earlier.has(page) { @has(page) }
  }
}

pub inline fn PageSet.add(edit self, page: Size) {
  claim @words.size == (old @words).size
  claim every other: Size { @has(other) == ((old self).has(other) or other == page) }
  claim @count() <= (old self).count() + 1

  @words[page / group_pages] |= u64(1) << (page % group_pages)
}

pub fn PageSet.add_range(edit self, from: Size, to: Size) {
  claim @words.size == (old @words).size
  claim every page: Size { @has(page) == ((old self).has(page) or from <= page < to) }
  claim @count() <= (old self).count() + max(to - from, 0)

  var at = from
  while at < to {
    invariant from <= at <= max(from, to)
    invariant @count() <= (old self).count() + at - from

    number = at / group_pages
    end = min(to - number * group_pages, group_pages)
    @add_group(Group { number, bits: bits_between(at % group_pages, end) })
    at = number * group_pages + end
  }
}

inline fn bits_between(from: Size, to: Size) -> u64 {
  require from < to <= group_pages
  claim every k in 0..64 { has_bit(result, k) == (from <= k < to) }
  claim result.count_ones() == to - from

  (u64.max_value() <<% from) & (u64.max_value() >> (group_pages - to))
}

inline fn PageSet.add_group(edit self, group: Group) {
  claim @words.size == (old @words).size
  claim every page: Size { @has(page) == ((old self).has(page) or group.has(page)) }
  claim @count() <= (old self).count() + group.bits.count_ones()

  @words[group.number] |= group.bits
}

pub inline fn PageSet.remove_group(edit self, group: Group) {
  claim @words.size == (old @words).size
  claim every page: Size { @has(page) == ((old self).has(page) and not group.has(page)) }
  claim @count() == (old self).count() - ((old @words)[group.number] & group.bits).count_ones()

  @words[group.number] &= ~group.bits
}

pub simd fn PageSet.add_all(edit self, other: PageSet) {
  require other.words.size == @words.size
  claim @words.size == (old @words).size
  claim every page: Size { @has(page) == ((old self).has(page) or other.has(page)) }
  claim @count() <= (old self).count() + other.count()

  for number, bits in other.words {
    invariant @count() <= (old self).count() + other.words[..number].sum(word => word.count_ones())

    proof ones_in_either(@words[number], bits)
    @words[number] |= bits
  }
}

pub simd fn PageSet.count(self) -> Size { @words.sum(bits => bits.count_ones()) }

proof fn ones_in_either(a: u64, b: u64) {
  claim (a | b).count_ones() <= a.count_ones() + b.count_ones()
}

pub proof fn no_pages_count_zero(set: PageSet) {
  require every page: Size { not set.has(page) }
  claim set.count() == 0

  prove every number, bits in set.words { bits == 0 } by {
    prove not set.has(number * group_pages + bits.trailing_zeros())
  }
}

// The set's pages from `page` on, in the first group that has any.
pub fn PageSet.first_group_from(self, page: Size) -> Group? {
  claim if result is some(group) {
    group.bits != 0
      and page / group_pages <= group.number < @words.size
      and (group.number > page / group_pages or group.bits.trailing_zeros() >= page % group_pages)
  }

  claim if result is some(group) {
    (group.bits & ~@words[group.number]) == 0
      and every other in page..(group.number + 1) * group_pages { @has(other) == group.has(other) }
  } else {
    every other: Size { other < page or not @has(other) }
  }

  first = page / group_pages
  for number in first..@words.size {
    wanted = if number == first {
      u64.max_value() <<% (page % group_pages)
    } else {
      u64.max_value()
    }

    bits = @words[number] & wanted
    if bits != 0 { return Group { number, bits } }
  }

  none
}

// The groups that have any of the set's pages.
pub fn PageSet.groups(self) -> List<Group> {
  claim pages_in_all(result) == @count()
  claim every page: Size {
    if @has(page) { result.any(group => group.has(page)) }
  }

  var groups = List<Group>()
  for number, bits in @words {
    if bits != 0 { groups.push(Group { number, bits }) }
  }

  groups
}
