test "what's unread and what's kept are always the input's bytes" (steps: List<(u8, u8, Bool)>) {
  input = List.filled_by(2000, i => u8(i % 251))
  var window = Window(16), supplied = 0, at = 0, kept = input[..0]
  for (wanted, used, is_kept) in steps {
    _ = window.fill(wanted, (edit buffer) => {
      size = min(min(buffer.size, 50), input.size - supplied)
      buffer[..size].copy_from(input[supplied..supplied + size])
      supplied += size
      size
    })

    expect window.unread() == input[at..supplied] and supplied >= min(at + wanted, input.size)
    expect window.kept() == kept

    size = min(Int(used), window.unread().size)
    if is_kept {
      window.keep(size)
      kept = input[at..at + size]
    }

    window.skip(size)
    at += size
  }
}
