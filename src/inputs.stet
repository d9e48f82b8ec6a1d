// Opening and reading inputs, and refusing one that output or messages go to.

import io
import printf

const stdin_path: Path = "/dev/stdin"
const stdout_path: Path = "/dev/stdout"
const stderr_path: Path = "/dev/stderr"

// Every way to read an input fails with this.
pub type Unreadable = failed(io.Error) | gets_output | gets_messages

// The file has been found not to be an ordinary one that output or messages go to.
pub spec fn is_file_safe_to_read(file: io.File) -> Bool {
  last io.File.stat(checked) returned input
    and checked.handle == file.handle
    and is_safe_to_read(input)
}

pub spec fn is_stdin_safe_to_read() -> Bool {
  any io.stat(path) returned found {
    path.display() == stdin_path.display() and if found is some(input) { is_safe_to_read(input) }
  }
}

spec fn is_safe_to_read(input: io.Stat) -> Bool {
  input.kind is not :file
    or (is_apart_from(input, stdout_path) and is_apart_from(input, stderr_path))
}

spec fn is_apart_from(input: io.Stat, stream: Path) -> Bool {
  any io.stat(path) returned written {
    path.display() == stream.display()
      and (written?.device != input.device or written?.inode != input.inode)
  }
}

fn look_up(stream: Path) -> io.Stat? {
  io.stat(stream) catch cause { fail Unreadable.failed(cause) }
}

fn leads_to(stream: Path, file: io.Stat) -> Bool {
  look_up(stream) is some(found) and found.is_same_file(file)
}

// Only an ordinary file counts. A terminal, say, can be both an input and the output.
fn refuse_if_written(input: io.Stat) {
  if input.kind is not :file { return }
  if leads_to(stdout_path, input) { fail Unreadable.gets_output }
  if leads_to(stderr_path, input) { fail Unreadable.gets_messages }
}

// The file is only kept because dropping it would close it.
pub type Input { reader: io.Reader, file: io.File? }

fn open_file(path: Path) -> Input {
  file = io.open(path) catch cause { fail Unreadable.failed(cause) }
  input = file.stat() catch cause { fail Unreadable.failed(cause) }
  refuse_if_written(input)
  Input { reader: file.reader(), file }
}

// io.open_stdin would miss a file that's partly read already, or open for writing too.
fn open_standard_input() -> Input {
  if look_up(stdin_path) is some(input) { refuse_if_written(input) }
  Input { reader: io.stdin(), file: none }
}

// Opens standard input if there's no path.
pub fn open(path: Path?) -> Input {
  if path is some(file) { open_file(file) } else { open_standard_input() }
}

// What messages call the input that `open` would open.
pub fn shown_name(path: Path?) -> Text {
  if path is some(file) { printf.replace_control_chars(file.display()) } else { "(stdin)" }
}

// This drops just the LF. io.Reader.read_line would drop a CR too, which an extension has to keep.
pub fn Input.read_line(edit self) -> List<u8>? {
  @reader.read_until('\n') catch cause { fail Unreadable.failed(cause) }
}

pub fn read_file(path: Path) -> List<u8> {
  input = open_file(path)
  (take input.reader).read_all() catch cause { fail Unreadable.failed(cause) }
}
