import cli
import cores
import io
import system
import ./builder { Builder }
import ./container { Source }
import ./index_file
import ./report { Phrase, Question }

// Searches every revision of a wiki's articles, and shows when a phrase appeared and vanished.
type Command =
  | build(exports: Exports, Build)  // index MediaWiki XML exports (- is standard input)
  | update(index: cli.File, exports: Exports)  // add the revisions of more exports to an index
  | count(index: cli.File, phrase: Typed)  // count the matches in all the revisions
  | locate(index: cli.File, phrase: Typed)  // list each match's article, revision and byte offset
  // show the edits that added and removed a phrase
  | history(index: cli.File, phrase: Typed, History)
  | stats(index: cli.File)  // show what an index holds, and its size

data Build {
  out: cli.File,  // where to save the index
}

data History {
  skip_blanks: Bool,  // pass over the edits that blanked a page and restored it
}

type Exports = List<cli.FileOrDash> where it.size > 0

// A phrase as it comes from the command line, where some bytes are escaped.
type Typed = Text
  where not it.is_empty(), "can't be empty",
    system.raw_name_bytes(it).utf8() is not none, "must be UTF-8"

fn phrase_of(typed: Typed) -> Phrase {
  Phrase(system.raw_name_bytes(typed).into_text() else panic("its type has checked that"))
}

Command is cli.Cli
Build is cli.Cli { out as "-o --out INDEX" }

// Each case holds the message for the user.
type Failure = bad_data(Text) | refused(Text) | write_failed(Text)

// The limits can't tell commands apart, so they let any command write its first operand. These
// claims narrow that. A file is changed only by a save, and is opened for writing only to lock it.
claim never uses files except [files.read, io.save_with, io.open_to_write, io.File.lock]
claim before io.save_with(path, _, _) { is_output(path) }
claim before io.open_to_write(path, create, _) { is_output(path) and not create }

// Whether the command line asks for this file to be written.
spec fn is_output(path: Path) -> Bool {
  any cli.read<Command>(_, _, _, _, _) returned command {
    match command {
      :build(_, options) => path == options.out.path()
      :update(index, _) => path == index.path()
      :count(_, _) | :locate(_, _) | :history(_, _, _) | :stats(_) => false
    }
  }
}

fn main() -> u8 {
  command = cli.read<Command>("revsearch") catch e { return cli.report(e) }
  run(command) catch failure {
    (exit_code, message) = match failure {
      :bad_data(message) => (1, message)
      :refused(message) => (2, message)
      :write_failed(message) => (3, message)
    }

    return io.report(u8(exit_code), "revsearch: {system.unquoted_line(message)}")
  }

  0
}

fn run(command: Command) fails Failure {
  match command {
    :build(sources, options) => build(sources, options.out)
    :update(file, sources) => update(file, sources)
    :count(file, phrase) => query(file, :count(phrase_of(phrase)))
    :locate(file, phrase) => query(file, :locate(phrase_of(phrase)))
    :history(file, phrase, options) => query(file, :history(phrase_of(phrase), options.skip_blanks))
    :stats(file) => query(file, :stats)
  }
}

fn build(sources: [cli.FileOrDash], out: cli.File) fails Failure {
  check_output(out)
  check_can_save(out.path())
  cores.use_huge_pages()
  var builder = Builder(core_count: cores.count())
  add_exports(edit builder, sources)
  parts = builder.finish() catch e { fail Failure.bad_data("{e}") }
  _turn = wait_for_turn(out.path())  // Otherwise an update could save over this.
  check_output(out)                  // Reading may have taken hours.
  save(out.path(), parts)
}

fn update(index: cli.File, sources: [cli.FileOrDash]) fails Failure {
  // No export is read unless the index could be saved, and nothing is printed unless it has been.
  claim before update_in_turn(_, _) { check_can_save returned _ }
  claim before io.with_stdout(_) { update_in_turn returned _ }
  claim never uses files except [files.read, check_can_save, update_in_turn]

  check_is_index(index)
  check_can_save(index.path())
  news = update_in_turn(index, sources)
  io.with_stdout(add => add(news)) catch e {
    fail Failure.write_failed("the index was updated, but the report is incomplete: {e.text()}")
  }
}

// Returns the report, which is printed after the turn so that a slow reader holds up nobody.
fn update_in_turn(index: cli.File, sources: [cli.FileOrDash]) -> Text fails Failure {
  // The index is read in this update's turn, and is known to be sound before any export is read.
  claim before resume(_) { wait_for_turn returned _ }
  claim before add_exports(_, _) { resume returned _ }

  // Only a save changes it, and that comes after every export has been read and accepted.
  claim never uses files except [files.read, wait_for_turn, save]
  claim before save(_, _) {
    add_exports returned _ and Builder.finish_update returned _ and check_unchanged returned _
  }

  claim if succeeds { save returned _ }

  turn = wait_for_turn(index.path())
  cores.use_huge_pages()
  var builder = resume(index)
  add_exports(edit builder, sources)
  (parts, news) = builder.finish_update() catch e { fail Failure.bad_data("{e}") }
  check_unchanged(index, turn)
  save(index.path(), parts)
  news
}

// A file that's missing or isn't an index should be reported as that, before it's locked or given a
// trial save. What's read here can't be kept, since another update may replace the index before
// this one gets its turn.
fn check_is_index(index: cli.File) fails Failure {
  read_index(index, (take source) => _ = index_file.open(source))
}

fn resume(index: cli.File) -> Builder fails Failure {
  read_index(index, (take source) => {
    Builder.resume(index_file.open(source), core_count: cores.count())
  })
}

fn read_index<T: Owned, E: Shown>(index: cli.File, use: fn(take Source) -> T fails E) -> T
    fails Failure {
  use(Source.of(io.open(index.path()))) catch e {
    if e is io.Error(problem) { fail Failure.refused(problem.unquoted()) }
    fail Failure.bad_data("{index.text()}: {e}")
  }
}

// The right to replace a file, which lasts until this is dropped.
type Turn { locked: io.File, stat: io.Stat }

// Returns none if there's no file. The lock is on the index itself, so nothing is left beside it.
// A save puts a new file in its place, and then whoever was waiting has to lock that one.
fn wait_for_turn(path: Path) -> Turn? fails Failure {
  {
    while io.stat(path) is some(found) and found.kind is :file {
      file = io.open_to_write(path, create: false)
      file.lock()
      stat = file.stat()
      if io.stat(path) is some(now) and now.is_same_file(stat) {
        return Turn { locked: file, stat }
      }
    }
  } catch e {
    fail Failure.write_failed(e.unquoted())
  }

  none
}

// Other programs don't wait for a turn.
fn check_unchanged(index: cli.File, turn: Turn?) fails Failure {
  now = io.stat(index.path()) catch e { fail Failure.write_failed(e.unquoted()) }
  if now is none or now != turn?.stat {
    fail Failure.write_failed(
      "{index.text()}: something else changed it, so the update wasn't saved"
    )
  }
}

fn save(path: Path, parts: [List<u8>]) fails Failure {
  claim if succeeds { io.save_with returned _ }

  io.save_with(path, add => container.write(parts, add)) catch e {
    fail Failure.write_failed(e.unquoted())
  }
}

fn check_output(out: cli.File) fails Failure {
  is_safe = may_replace(out.path()) catch e { fail Failure.refused(e.unquoted()) }
  if not is_safe {
    fail Failure.refused("{out.text()}: won't replace a file that isn't an index")
  }
}

// A slip such as `-o *.xml` mustn't destroy an export that took hours to download.
fn may_replace(path: Path) -> Bool {
  file = io.open(path) catch io.Error { reason: :missing, .. } { return true }
  file.size() == 0 or index_file.is_signature(file.read_exact(0, index_file.signature_size) else [])
}

type Abandoned {}

// Begins a save and abandons it, so that a mistyped folder doesn't waste a whole download. That
// changes no file, and fails just as the real save would.
fn check_can_save(path: Path) fails Failure {
  io.save_with(path, _ => fail Abandoned {}) catch e {
    if e is io.Error(problem) { fail Failure.write_failed(problem.unquoted()) }
  }
}

fn add_exports(edit builder: Builder, sources: [cli.FileOrDash]) fails Failure {
  claim if succeeds {
    add_export.calls.size == sources.size and add_export never failed
  }

  for source in sources {
    add_export(edit builder, source.path()) catch e {
      if e is io.Error(problem) { fail Failure.refused(problem.unquoted()) }
      fail Failure.bad_data("{source.text()}: {e}")
    }
  }
}

fn add_export(edit builder: Builder, path: Path?) {
  file = (if path is some(named) { some(io.open(named)) } else { io.open_stdin() })
    else return add_stream(edit builder, io.stdin())

  stat = file.stat()
  is_added = stat.kind is :file and builder.add_file(stat.size, (at, edit buffer) => {
    if file.read_at(at, edit buffer) < buffer.size { fail file.error(:busy) }  // It has shrunk.
  })

  if not is_added { add_stream(edit builder, file.into_reader()) }
}

fn add_stream(edit builder: Builder, take reader: io.Reader) {
  builder.add_stream((edit buffer) => {
    size = min(reader.fill(1), buffer.size)
    buffer[..size].copy_from(reader.buffered()[..size])
    reader.skip(size)
    size
  })
}

fn query(file: cli.File, question: Question) fails Failure {
  answer = read_index(file, (take source) => report.of(source, question))
  answer.print() catch e {
    fail Failure.write_failed("the output is incomplete: {e.text()}")
  }

  if answer.warning is some(warning) { io.print_error("revsearch: {warning}") }
}
