type Start = Int where 0 <= it <= 8

// It shows a file from `start` on, and says for each page whether it's resident.
data View { is_second_file: Bool, start: Start, pages: List<Bool> }

fn View.mapping(self) -> Mapping {
  Mapping {
    file: FileId { device: "08:01", inode: if @is_second_file { "2" } else { "1" } },
    start: @start,
    length: @pages.size,
    resident: @pages.count(is_resident => is_resident),
  }
}

fn true_size(views: [View]) -> Int {
  var found = Set<(Bool, Int)>()
  for view in views {
    for at, is_resident in view.pages {
      if is_resident { found.add((view.is_second_file, view.start + at)) }
    }
  }

  found.size
}

fn size_of(views: [View]) -> Int { distinct_size(views.map(view => view.mapping())) }

test "no page counts twice, and each mapping counts in full" (views: List<View>) {
  expect size_of(views) <= true_size(views)
  expect views.all(view => size_of(views) >= view.mapping().resident)
}

test "mappings that are wholly resident are counted exactly" (views: List<View>) {
  whole = views.map(view => View { ..view, pages: view.pages.map(_ => true) })
  expect size_of(whole) == true_size(whole)
}

test "mappings that lie apart are counted exactly, however often each is repeated" (
  parts: List<List<Bool>>,
) {
  views = parts.first_items(3).map(pages => copy pages.first_items(4))
  apart = List.filled_by(views.size, at => {
    View { is_second_file: false, start: 4 * at, pages: views[at] }
  })

  expect size_of(apart) == true_size(apart) and size_of(apart + apart + apart) == true_size(apart)
}
