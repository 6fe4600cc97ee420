// Reads the list, and refuses any output that would overwrite it or another output. This is a part
// of main, so that main stays the one module that may use files.
part of main

// `identity` is of the file or the named pipe that was read, if that's known. A file that has no
// name doesn't count, since it's only a copy, such as bash makes for `<<<` and `<<`.
data Input { text: Text, identity: io.Stat?, is_stdin: Bool }

type Feed =
  | named_file  // `waltz FILE`
  | redirected  // `waltz - < FILE`
  | stream      // a pipe, `<<<` or `<<`, whether it's read as `-` or by a name such as /dev/stdin

fn Input.feed(self) -> Feed {
  if @identity?.kind != :file { :stream } else if @is_stdin { :redirected } else { :named_file }
}

table Clash       | message: LogLine {
  output_is_input | "an output would overwrite the list of drips"
  may_be_input    | "an output would overwrite a file that the piped drips may have come from"
}

data SharedFile { first: Content, second: Content }

fn read_input(path: Path?) -> Input {
  if path is some(named) {
    text = io.read(named).utf8_lossy()
    has_name = file_details.metadata(named, follow: true) is some(found) and found.links > 0
    return Input { text, identity: if has_name { io.stat(named) } else { none }, is_stdin: false }
  }

  file = io.open_stdin()
    else return Input { text: io.read_stdin().utf8_lossy(), identity: none, is_stdin: true }
  identity = if file_details.metadata_of(file).links > 0 { file.stat() } else { none }
  Input { text: file.read_all().utf8_lossy(), identity, is_stdin: true }
}

fn check_not_input(output: Path, input: Input) {
  claim if succeeds and input.identity is some(read) {
    any io.stat(path) returned found {
      path == output and not (found is some(target) and read.is_same_file(target))
    }
  }

  // What came through a pipe could be from any file, so it matters what the output holds.
  claim if succeeds and input.identity?.kind != :file {
    any io.stat(path) returned found {
      path == output and (found?.kind != :file or is_replaceable(output) returned true)
    }
  }

  // However the list was fed in, what was read is never an output.
  target = io.stat(output) else return
  if input.identity is some(read) and read.is_same_file(target) { fail Clash.output_is_input }
  if target.kind != :file { return }

  match input.feed() {
    // That's all it takes, since the file that was named is the list.
    :named_file => {}

    // A shell may have redirected a copy of the list, so a file with the same text is kept too.
    :redirected => if holds_list(output, input.text) { fail Clash.output_is_input }

    // The drips could have been made from any file, so only what can't be a list is replaced.
    :stream => if not is_replaceable(output) { fail Clash.may_be_input }
  }
}

// A shell may add or drop line ends at the end of a list.
fn holds_list(path: Path, list: Str) -> Bool {
  not is_replaceable(path) and io.read(path).utf8_lossy().trim_end() == list.trim_end()
}

// Whether a file is empty, or begins as one of our outputs does, which no list of drips can.
fn is_replaceable(path: Path) -> Bool {
  var start = List<u8>()
  io.open(path).read_with(0, 4, chunk => start.extend(chunk))
  start.is_empty() or ["RIFF", "<svg", "MThd"].any(tag => start.starts_with(tag))
}

fn check_apart(outputs: [Output]) {
  for i, output in outputs {
    for earlier in outputs[..i] {
      if is_one_file(earlier.path, output.path) {
        fail SharedFile { first: earlier.content, second: output.content }
      }
    }
  }
}

// Neither has to exist yet, and a link may lead to a file that's still to be saved.
fn is_one_file(first: Path, second: Path) -> Bool {
  if io.is_same_file(first, second) { return true }
  (one, other) = (file_details.resolve_link(first), file_details.resolve_link(second))
  io.is_within(one, other) and io.is_within(other, one)
}
