import cli
import io
import sockets
import ./session

// Write Pluto's half of a contrapuntal poem, a line at a time, and Charon answers with his.
data Options {
  seed: u64?,  // get the same answers to the same lines on every run
}

Options is cli.Cli { seed as "--seed NUMBER" }

fn main() -> u8 {
  options = cli.read<Options>("two-moons") catch e { return cli.report(e) }
  seed = options.seed else Random.bytes(8).load_le64(0)

  // Ctrl-C is one more way to finish, so it isn't passed on as the exit code.
  _ = sockets.until_signal([:int], forever, () => session.run(io.stdin(), seed)) catch e {
    return io.report(1, "two-moons: {e}")
  }

  0
}
