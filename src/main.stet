import cli
import file_changes
import io
import sockets
import system
import ./manuscript { Flaw }
import ./mending { Stranded }
import ./report
import ./session

// Write Pluto's half of a contrapuntal poem, a line at a time, and Charon answers with his.
data Options {
  file: cli.File?,  // keep the poem in this file, and carry on with the one that's there
  seed: u64?,       // get the same answers to the same lines on every run
}

Options is cli.Cli { file as "FILE", seed as "--seed NUMBER" }

// A file is only ever made new, or replaced if nobody else has changed it.
claim never uses files except [files.read, io.save_new, file_changes.Snapshot.replace_if_unchanged]

fn main() -> u8 {
  options = cli.read<Options>("two-moons") catch e { return cli.report(e) }
  seed = options.seed else Random.bytes(8).load_le64(0)

  // Ctrl-C is one more way to finish, so it isn't passed on as the exit code.
  (ending, _) = sockets.until_signal(
    [:int],
    forever,
    () => session.run(io.stdin(), seed, options.file?.path()),
  ) catch e {
    return match e {
      io.Error(failure) => io.report(1, "two-moons: {failure}")
      Flaw(flaw) => refuse(report.of_flaw(flaw))
      Stranded(stranded) => refuse(report.of_stranded(stranded))
    }
  }

  if ending is :unsaved {
    return io.report(1, "two-moons: the latest changes are not saved")
  }

  0
}

fn refuse(reason: Str) -> u8 {
  io.report(1, "two-moons: can't open the file: {system.unquoted_line(reason)}")
}
