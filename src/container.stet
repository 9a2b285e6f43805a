// A file of numbered parts, which are read one at a time. It has a signature, the parts, a list of
// where they start, where that list starts, and a checksum of all those.
//
// The checksum is the CRC-32C of the CRC-32Cs of the file's 1 MB stripes, so that all cores can
// check it, each through a small buffer.
import bytes
import cores
import crc
import io
import ./answers { Damaged }
import ./columns { Number, Packed }

pub const signature = "revsearch index2"
const stripe_size = 1 << 20
const checksum_size = 4
const footer_size = 8 + checksum_size

// Passes the file's bytes to `add`.
pub fn write<E>(parts: [List<u8>], add: fn([u8]) fails E) {
  var bounds: List<Number> = [signature.size]
  for part in parts { bounds.push(bounds[bounds.size - 1] + part.size) }

  var ending = bytes.encode(Packed.of(bounds)), checksum = Checksum {}
  ending.put_le_i64(bounds[parts.size])
  for piece in [signature.bytes] + parts.map(part => part[..]) + [ending[..]] {
    checksum.add(piece)
    add(piece)
  }

  add(checksum.value().le_bytes())
}

type Checksum { stripes: List<u32> = [], room: Size = 0 }

fn Checksum.add(edit self, piece: [u8]) {
  var rest = piece
  while not rest.is_empty() {
    if @room == 0 {
      @stripes.push(0)
      @room = stripe_size
    }

    size = min(rest.size, @room)
    @stripes[@stripes.size - 1] = crc.crc32c(@stripes[@stripes.size - 1], rest[..size])
    @room -= size
    rest = rest[size..]
  }
}

fn Checksum.value(self) -> u32 {
  var sum: u32 = 0
  for stripe in @stripes { sum = crc.crc32c(sum, stripe.le_bytes()) }
  sum
}

// A pipe can't be read at an offset, so its bytes are kept.
pub type Source = file(io.File, size: Size) | memory(List<u8>)

pub fn Source.of(take file: io.File) -> Source {
  stat = file.stat()
  if stat.kind is :file { :file(file, stat.size) } else { :memory(file.into_reader().read_all()) }
}

pub fn Source.size(self) -> Size {
  match self {
    :file(_, size) => size
    :memory(contents) => contents.size
  }
}

pub fn Source.read(self, from: Int, to: Int) -> List<u8> {
  claim if succeeds { result.size == to - from }

  if not (0 <= from <= to <= @size()) { fail Damaged {} }
  var contents = List.filled(to - from, u8(0))
  @read_into(from, edit contents)
  contents
}

fn Source.read_into(self, from: Size, edit buffer: [u8]) {
  match self {
    :file(file, _) => if file.read_at(from, edit buffer) < buffer.size { fail Damaged {} }
    :memory(contents) => {
      buffer.copy_from(contents.slice(from, from + buffer.size) else fail Damaged {})
    }
  }
}

// Its parts may be damaged until `check_while` has returned.
pub type Container { pub readonly source: Source, bounds: Packed, checksum: u32 }

pub fn Container.open(take source: Source) -> Container {
  end = source.size() - footer_size
  footer = source.read(end, source.size())
  listed = source.read(Int.wrap(footer.load_le64(0)), end)
  bounds = bytes.try_decode<Packed>(listed) else fail Damaged {}
  Container { source, bounds, checksum: footer.load_le32(8) }
}

pub fn Container.part_count(self) -> Int { @bounds.size - 1 }

pub fn Container.part(self, number: Int) -> List<u8> {
  if not (0 <= number < @part_count()) { fail Damaged {} }
  @source.read(@bounds.get(number), @bounds.get(number + 1))
}

type Finished<R> = job(R) | stripe(u32)

// Checks every byte of the file, while one core runs the job. Returns the job's result only if the
// file is sound.
pub fn Container.check_while<R: Copy + Owned, E: Copy>(
  self,
  job: concurrent fn() -> R fails E,
) -> R {
  end = @source.size() - checksum_size
  stripes = List.filled_by(end.ceil_div(stripe_size) + 1, i => Size.of(i - 1))
  finished = cores.map(stripes, stripe => match stripe {
    none => Finished<R>.job(job())
    some(k) => Finished<R>.stripe(@crc(k * stripe_size, min((k + 1) * stripe_size, end)))
  })

  var answer: R? = none, checksum = Checksum {}
  for one in take finished {
    match take one {
      :job(value) => answer = value
      :stripe(sum) => checksum.stripes.push(sum)
    }
  }

  if checksum.value() != @checksum { fail Damaged {} }
  answer else panic("the job was in the list")
}

fn Container.crc(self, from: Size, to: Size) -> u32 {
  var buffer = List.filled(min(to - from, 1 << 16), u8(0)), sum: u32 = 0
  for at in from..to by 1 << 16 {
    buffer.truncate(to - at)
    @source.read_into(at, edit buffer)
    sum = crc.crc32c(sum, buffer)
  }

  sum
}
