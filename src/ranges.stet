// Reads a large export on all cores, by cutting it into ranges at its <revision> tags.
//
// That's a guess, since such a tag could be in a comment. It's confirmed if each range ends where
// the next one assumed. If not, or if the export has a mistake, the caller reads it in order, and
// so reports the first mistake exactly.
import cores
import io
import ./cutter { Cutter, separator }
import ./exports { Reading }
import ./pages { Page }

const tag = "<revision>"

// The ranges that no core has started.
type Remaining { next: Int = 0, count: Int }

fn Remaining.start_one(edit self) -> Int? {
  if @next >= @count { return none }
  @next += 1
  @next - 1
}

fn Remaining.abandon(edit self) { @count = 0 }

locked port Ranges = Remaining { start_one, abandon }

// What one core has read, with the number of each range.
type Worker { cutter: Cutter, readings: List<(Int, Reading)> = [] }

// Returns the pages in order. There's a core for each cutter. `read_at` has to fill its whole
// buffer from an offset in the export.
pub fn read(
  edit cutters: List<Cutter>,
  opening: u8,
  bounds: [Int],
  read_at: concurrent fn(Int, edit [u8]) fails io.Error,
) -> List<Page>? {
  count = bounds.size - 1
  cutters.reverse()
  (workers, _) = with Ranges = Remaining { count } {
    cores.fold_stream(
      cutters.take(),
      (edit waiting) => waiting.pop(),
      :in_order,
      List<Worker>(),
      (take cutter) => {
        var worker = Worker { cutter }
        while Ranges.start_one() is some(k) {
          match take read_range(edit worker.cutter, opening, bounds, k, read_at) {
            some(reading) => worker.readings.push((k, reading))
            none => Ranges.abandon()
          }
        }

        worker
      },
      (edit finished, take worker) => finished.push(worker),
    )
  }

  var readings = List<(Int, Size, Reading)>()
  for worker in take workers {
    for (k, reading) in take worker.readings { readings.push((k, cutters.size, reading)) }
    cutters.push(take worker.cutter)
  }

  if readings.size < count { return none }
  readings.sort_by_int(reading => reading.0)

  // Only the first range was told that its first revision follows the terminator.
  if opening != separator and readings[0].2.is_empty() { return none }

  var pages = List<Page>(), open = exports.no_name
  for (_, number, reading) in take readings {
    pages.append(reading.into_pages(edit open, cutter: number))
  }

  pages
}

fn read_range(
  edit cutter: Cutter,
  opening: u8,
  bounds: [Int],
  number: Int,
  read_at: fn(Int, edit [u8]) fails io.Error,
) -> Reading? {
  var at = bounds[number]
  start = if number == 0 { exports.Start.export(opening) } else { :revision }
  exports.read_range(edit cutter, start, number == bounds.size - 2, (edit buffer) => {
    size = min(buffer.size, bounds[number + 1] - at)
    read_at(at, edit buffer[..size])
    at += size
    size
  }) catch _ {
    none
  }  // Reading in order will meet the same failure, or an earlier one.
}

// Returns where each range starts, and then the export's size. The ranges get shorter, down to
// `shortest`, so that the cores finish together. They don't depend on the number of cores, so nor
// does the index.
pub fn choose_bounds(
  size: Size,
  shortest: Int,
  read_at: fn(Int, edit [u8]) fails io.Error,
) -> List<Int> {
  var bounds: List<Int> = [0], at = 0, buffer = List.filled(1 << 14, u8(0))
  while at < size {
    at += max((size - at) / 16, shortest)
    while at + tag.size <= size {
      edit chunk = buffer.first_items(size - at)
      read_at(at, edit chunk)
      found = chunk.find_bytes(tag)
      at += found else (chunk.size - tag.size + 1)
      if found is not none { break }
    }

    if at + tag.size > size { at = size }
    bounds.push(at)
  }

  bounds
}
