// Squeezes the repeats out of bytes or ids, as LZ77 does.
//
// The result is a series of steps. Each starts with twice its length, plus 1 if it's a repeat. A
// repeat then says how far back to copy from. Any other step adds new items.
import leb128
import parallel
import ./answers { Damaged }

// A core squeezes this many bytes at a time, and finds no repeats from before them.
const chunk_size = 1 << 20

// A repeat of fewer bytes would save next to nothing.
const shortest = 6

// In text such as "aaabaab…", the latest match is seldom the longest. But a long repeat of that
// text gives a repeat of its steps, so those are squeezed again.
pub fn squeeze_bytes(plain: [u8]) -> List<u8> { squeeze_once(squeeze_once(plain)) }

fn squeeze_once(plain: [u8]) -> List<u8> {
  parallel.map(plain.chunks(chunk_size).list(), chunk => squeeze_chunk(chunk)).flatten()
}

fn squeeze_chunk(plain: [u8]) -> List<u8> {
  hash_bits = u32(plain.size).bit_width().clamp(1, 17)
  var latest = List.filled(1 << hash_bits, u32(0)), squeezed = List<u8>(), done = 0
  for at in 0..plain.size - 7 {
    key = plain.load_le64(at) <<% (64 - 8 * shortest)
    from = Int(replace(edit latest[(key *% 0x9e37_79b9_7f4a_7c15) >> (64 - hash_bits)], u32(at)))
    if at < done or from == at or plain.load_le64(from) <<% (64 - 8 * shortest) != key { continue }

    put_new(edit squeezed, at - done)
    squeezed.extend(plain[done..at])
    length = plain[from..].common_prefix(plain[at..]).size
    put_repeat(edit squeezed, length, at - from)
    done = at + length
  }

  put_new(edit squeezed, plain.size - done)
  squeezed.extend(plain[done..])
  squeezed
}

// The ids have to be numbered from 0 in the order of their first use, so new ones aren't written.
pub fn squeeze_ids(ids: [u32]) -> List<u8> {
  var latest = List<Int>(), squeezed = List<u8>(), done = 0, new_count = 0
  for at, id in ids {
    if id == latest.size {
      latest.push(at)
      new_count += 1
      continue
    }

    from = replace(edit latest[id], at)
    if at < done { continue }
    done = at + 1
    while done < ids.size and ids[done] == ids[done - (at - from)] { done += 1 }

    put_new(edit squeezed, replace(edit new_count, 0))
    put_repeat(edit squeezed, done - at, at - from)
  }

  put_new(edit squeezed, new_count)
  squeezed
}

fn put_new(edit squeezed: List<u8>, length: Int) {
  if length > 0 { leb128.put(edit squeezed, u64(2 * length)) }
}

fn put_repeat(edit squeezed: List<u8>, length: Int, distance: Int) {
  leb128.put(edit squeezed, u64(2 * length + 1))
  leb128.put(edit squeezed, u64(distance))
}

pub fn restore_bytes(squeezed: [u8]) -> List<u8> { restore_once(restore_once(squeezed)) }

fn restore_once(squeezed: [u8]) -> List<u8> {
  var plain = List<u8>(), at = 0
  while at < squeezed.size {
    length = read_step(squeezed, edit at, edit plain)
    plain.extend(squeezed.slice(at, at + length) else fail Damaged {})
    at += length
  }

  plain
}

pub fn restore_ids(squeezed: [u8]) -> List<u32> {
  var ids = List<u32>(), at = 0, next = 0
  while at < squeezed.size {
    for _ in 0..read_step(squeezed, edit at, edit ids) {
      ids.push(u32.of(next) else fail Damaged {})
      next += 1
    }
  }

  ids
}

// Carries out the step if it's a repeat. Returns how many new items the caller has to add.
fn read_step<T: Plain>(squeezed: [u8], edit at: Int, edit items: List<T>) -> Size {
  head = read_size(squeezed, edit at)
  if head % 2 == 0 { return head / 2 }

  distance = read_size(squeezed, edit at)
  if not (1 <= distance <= items.size) { fail Damaged {} }
  for _ in 0..head / 2 { items.push(items[items.size - distance]) }
  0
}

pub fn read_size(bytes: [u8], edit at: Int) -> Size {
  Size.of(leb128.read(bytes, edit at) else fail Damaged {}) else fail Damaged {}
}
