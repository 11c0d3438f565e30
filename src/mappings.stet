// Finds how much of files a process has mapped, with each page counted once. The kernel counts a
// page again for each mapping that it's in. Memory that's mapped as shared is a file here too.
import ./sizes { Kilobytes }

pub data FileId { device: Text, inode: Text }

// `resident` is how much of this part of the file is in the mapping. /proc doesn't say which pages.
pub data Mapping { file: FileId, start: Kilobytes, length: Kilobytes, resident: Kilobytes }

// Returns what the mappings are sure to hold between them. It's exact if none of them overlap, or
// if those that do are copies of one another.
pub fn distinct_size(mappings: [Mapping]) -> Kilobytes {
  var total: Kilobytes = 0
  for _, of_one_file in mappings.group_by(each => each.file) {
    // A run is a stretch of the file whose mappings overlap.
    var run_end: Kilobytes = 0, run_size: Kilobytes = 0
    for each in of_one_file.sorted_by(mapping => mapping.start) {
      if each.start >= run_end { run_size = 0 }
      overlap = (run_end - each.start).clamp(0, each.length)
      new_pages = max(each.resident - min(overlap, run_size), 0)
      total += new_pages
      run_size += new_pages
      run_end = max(run_end, each.start + each.length)
    }
  }

  total
}
