import ./page_set { Group, PageSet }

pub fn set_of(pages: [Size], page_count: Size) -> PageSet {
  var set = PageSet.empty(page_count)
  for page in pages { set.add(page) }
  set
}

pub fn pages_in(groups: [Group]) -> List<Size> {
  var pages = List<Size>()
  for group in groups {
    for page in group.number * 64..(group.number + 1) * 64 {
      if group.has(page) { pages.push(page) }
    }
  }

  pages
}
