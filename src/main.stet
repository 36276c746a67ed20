import cli
import random
import ./deal
import ./view

// One Banknote in Town: buy claims on the town's debts, and steer its only banknote through them.
data Options {
  seed: Int?,  // deal the same towns as another game with this seed
}

Options is cli.Cli

fn main() -> u8 {
  options = cli.read<Options>("banknote") catch e { return cli.report(e) }
  seed = options.seed else Random.below(1_000_000)
  var rng = random.new(seed)
  Console.print("ONE BANKNOTE IN TOWN (seed {seed})")
  Console.print(view.ledger(deal.town_at_dawn(edit rng)))
  0
}
