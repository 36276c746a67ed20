import cli
import io
import random
import ./day { Coins }
import ./deal
import ./play
import ./view

const starting_purse: Coins = 50

// One Banknote in Town: buy claims on the town's debts, and steer its only banknote through them.
data Options {
  players: List<Text>,
  seed: Int?,  // deal the same towns as another game with this seed
} where players.size >= 2, "name at least two players"

Options is cli.Cli { players as "PLAYER" }

fn main() -> u8 {
  options = cli.read<Options>("banknote") catch e { return cli.report(e) }
  seed = options.seed else Random.below(1_000_000)
  var rng = random.new(seed)
  Console.print("ONE BANKNOTE IN TOWN (seed {seed})\n{view.help()}\n")
  purses = List.filled(options.players.size, starting_purse)
  _ = play.one_day(deal.town_at_dawn(edit rng), purses, 0, options.players) catch e {
    return match e {
      play.Stop(:quit) => {
        Console.print("You leave town with the game unfinished.")
        0
      }
      play.Stop(:input_ended) => io.report(1, "banknote: the input ended before the game did")
      io.Error(reason) => io.report(1, "banknote: {reason}")
    }
  }

  0
}
