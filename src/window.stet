// The part of an input that's being read, and one earlier part that's kept for comparison. Two
// small buffers take turns, so what's kept is never copied, and both stay in the processor's cache.

pub type Window {
  read_size: Size,  // The least that it asks the input for.
  current: List<u8> = [],
  start: Size = 0,  // What's unread is at start..end in `current`.
  end: Size = 0,
  spare: List<u8> = [],
  kept_start: Size = 0,
  kept_end: Size = 0,
  is_kept_in_spare: Bool = true,
  has_ended: Bool = false,
}
  claim @start <= @end <= @current.size
  claim @kept_start <= @kept_end <= if @is_kept_in_spare { @spare.size } else { @end }

pub fn Window.new(read_size: Size) -> Window {
  claim result.kept().is_empty()

  Window { read_size }
}

pub fn Window.unread(self) -> [u8] { @current[@start..@end] }

pub fn Window.kept(self) -> [u8] {
  if @is_kept_in_spare { @spare[@kept_start..@kept_end] } else { @current[@kept_start..@kept_end] }
}

pub fn Window.skip(edit self, size: Size) {
  require size <= @unread().size

  claim @kept() == old @kept()

  @start += size
}

// Keeps the first bytes of what's unread, in place of what was kept.
pub fn Window.keep(edit self, size: Size) {
  require size <= @unread().size

  claim @kept() == (old @unread())[..size] and @unread() == old @unread()

  (@kept_start, @kept_end, @is_kept_in_spare) = (@start, @start + size, false)
}

// Reads until `wanted` bytes are unread, or the input ends, and returns whether it got any. `read`
// fills the start of a buffer and returns how much it filled, which is 0 only at the input's end.
pub fn Window.fill<E>(edit self, wanted: Int, read: fn(edit [u8]) -> Int fails E) -> Bool {
  claim @kept() == old @kept() and (old @unread()).is_prefix_of(@unread())

  had = @end - @start
  if had >= wanted or @has_ended { return false }
  if @start + wanted > @current.size { @make_room(wanted) }

  while @end - @start < wanted and not @has_ended {
    limit = min(max(@start + wanted, @end + @read_size), @current.size)
    size = read(edit @current[@end..limit])
    if not (0 <= size <= limit - @end) { panic("a read fills no more than its buffer") }
    @end += size
    @has_ended = size == 0
  }

  @end - @start > had
}

// Doubling what's unread keeps the time linear, however long a token is.
pub fn Window.fill_more<E>(edit self, read: fn(edit [u8]) -> Int fails E) -> Bool {
  claim @kept() == old @kept()

  @fill(2 * (@end - @start) + 1, read)
}

fn Window.make_room(edit self, wanted: Int) {
  require wanted > @end - @start

  claim @kept() == old @kept() and @unread() == old @unread() and @start + wanted <= @current.size

  (size, capacity) = (@end - @start, wanted + 2 * @read_size)
  if @is_kept_in_spare {
    @current.copy_items(@start, 0, size)
    @current.grow_to(capacity, 0)
  } else {
    @spare.grow_to(capacity, 0)
    @spare[..size].copy_from(@current[@start..@end])
    swap(edit @current, edit @spare)
    @is_kept_in_spare = true
  }

  (@start, @end) = (0, size)
}
