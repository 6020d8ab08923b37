import cli
import io
import random
import ./duel { Level }
import ./meadow { Scale }
import ./session { Session }
import ./warmup { Warmup }

// A duel of linked tails. Whoever cannot extend the chain loses.
data Options {
  level: Level = :perfect,  // how well the computer plays
  size: Scale = :medium,    // a herd of 10, 14 or 20
  first: Bool,              // swim first and open the chain, which is the harder side
  seed: u64?,               // play the meadow with this number
}

Options is cli.Cli { level as "--level", size as "--size" }

// A new game's number is short, so that it's easy to type again.
const fresh_seeds = 1_000_000

fn main() -> u8 {
  options = cli.read<Options>("seahorse-chain") catch e { return cli.report(e) }
  seed = options.seed else u64(Random.below(fresh_seeds))
  var rng = random.new(seed)
  warmup = Warmup.deal(options.size, if options.first { :player } else { :computer }, edit rng)
  Console.print("THE SEAHORSE CHAIN (seed {seed}, level {options.level.name})\n")
  converse(Session.start(warmup, options.level, rng)) catch e {
    return io.report(1, "seahorse-chain: {e}")
  }

  0
}

fn converse(take session: Session) {
  var input = io.stdin()
  loop {
    for text in session.take_output() { Console.print(text) }
    if session.is_finished() { return }
    line = input.read_line() else return
    session.hear(line.utf8_lossy())
  }
}
