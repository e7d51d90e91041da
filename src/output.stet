// Standard output, in batches of whole lines.
//
// `Console.print` won't do. The runtime takes a reset connection for a closed pipe, and ends the
// program before it can complain.
must only panic explicitly

import io
import system
import tasks

// A pipe takes this much all at once or not at all, so a signal can't leave half a line in it.
const max_batch_bytes = 4096

pub data LostOutput { reason: system.FsError }

// For a function's claims, given whether it fails and whether that's with `closed`. It fails just
// if a write does, and never gives `closed` for a write that failed in another way.
pub spec fn is_loss_passed_on(has_failed: Bool, is_closed: Bool) -> Bool {
  has_failed == (io.write_stdout failed _)
    and (not is_closed or every io.write_stdout failed e { e.reason is :closed })
}

// Writes even after a stop signal, since the encoder still has its last messages to send.
pub fn write(bytes: [u8]) {
  claim if succeeds { io.printed() == bytes }

  tasks.uncanceled(forever, () => io.write_stdout(bytes)) catch e {
    fail LostOutput { reason: e.reason }
  }
}

// Holds the lines that have been printed and have yet to be written. Call `flush` after the last.
pub type Output { pub readonly pending: List<u8> = [] }

pub fn Output.new() -> Output { Output {} }

// All that a function has written so far, and then all that's pending.
pub spec fn Output.printed(self) -> [u8]? {
  if io.printed() is some(written) { written + @pending } else { none }
}

pub fn Output.print(edit self, line: Str) {
  claim if succeeds { @printed() == (old @pending) + line.bytes + ['\n'] }

  if @pending.size + line.size >= max_batch_bytes { @flush() }
  @pending.extend(line)
  @pending.push('\n')
}

pub fn Output.flush(edit self) {
  claim if succeeds { io.printed() == old @pending and @pending.is_empty() }

  if @pending.is_empty() { return }
  write(@pending)
  @pending.clear()
}

pub spec fn is_a_pipe() -> Bool {
  any io.stat(path) returned found { path.bytes == "/dev/stdout".bytes and found?.kind == :pipe }
}

// Whether the reader closed its pipe, and so wanted no more. A socket fails in the same way whether
// it was closed or reset, so it never counts, and nor does an output of unknown kind.
pub fn LostOutput.is_closed_pipe(self) -> Bool {
  claim result == (@reason is :closed and is_a_pipe())

  if @reason is not :closed { return false }
  found = io.stat("/dev/stdout") catch _ { return false }
  found?.kind == :pipe
}
