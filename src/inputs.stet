// Reads the files that a command names, and words what's wrong with them.
import cli
import io
import ./decoding
import ./failures { Failure }
import ./line_ends
import ./requirements { Requirement }
import ./tables { Table }

pub fn read_text(file: cli.File) -> Text {
  claim if succeeds {
    any io.read(path) returned contents {
      path == file.path()
        and contents.utf8() is some(whole)
        and result == whole.trim_prefix("\u{feff}")
    }
  }

  // A file that was cut inside a line is never accepted.
  claim if succeeds { result.is_empty() or result.bytes.last() == '\n' }

  contents = io.read(file.path()) catch e { fail Failure.bad_input("{e.unquoted()}") }
  decoded = decoding.decode(contents)
    else fail Failure.bad_input(io.error(file.path(), :not_utf8).unquoted())

  line_ends.validate(decoded) catch e {
    fail Failure.bad_input("{file}: line {e.number}: {e.flaw.message}")
  }

  decoded.without_byte_order_mark()
}

// Returns a file's bytes, and the table that they hold.
pub fn read_table(file: cli.File) -> (List<u8>, Table) {
  claim if succeeds {
    any io.read(path) returned contents {
      path == file.path() and result == (contents, tables.read(contents))
    }
  }

  packed = io.read(file.path(), max_bytes: tables.max_bytes) catch e {
    if e.reason is :too_large { fail Failure.bad_input("{file}: it's larger than any table") }

    fail Failure.bad_input("{e.unquoted()}")
  }

  table = tables.read(packed) catch damage { fail Failure.bad_input("{file}: {damage.message}") }

  (packed, table)
}

pub fn read_requirements(file: cli.File) -> List<Requirement> {
  claim if succeeds {
    result.size > 0
      and any read_text(from) returned text { from == file and result == requirements.parse(text) }
  }

  claim succeeds or fails Failure.bad_input(_)

  parsed = requirements.parse(read_text(file)) catch requirements.BadLine(e) {
    fail Failure.bad_input("{file}: line {e.number}: {e.mistake.message}")
  }

  // Every table would pass an empty file, which is more likely a mistake.
  if parsed.is_empty() { fail Failure.bad_input("{file}: it has no requirements") }

  parsed
}
