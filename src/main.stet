import cli
import io
import ./game
import ./players
import ./questions

// One Banknote in Town: buy claims on the town's debts, and steer its only banknote through them.
data Options {
  players: List<Text>,      // people's names, or the brokers Pip (easy), Quill and Sable (hard)
  days: game.DayCount = 3,  // how many days to play
  seed: Int?,               // deal the same towns as another game with this seed
  coach: Bool,              // show the odds unasked, and review the claims each evening
}

Options is cli.Cli { players as "PLAYER" }

fn main() -> u8 {
  options = cli.read<Options>("banknote") catch e { return cli.report(e) }
  seated = players.seat(options.players) catch e {
    return match e {
      :unprintable => io.report(2, "banknote: a name can't be blank or have control characters")
      :repeated(name) => io.report(2, "banknote: two players are called {name}")
    }
  }

  seed = options.seed else Random.below(1_000_000)
  game.run(seated, options.days, seed, options.coach) catch e {
    return match e {
      questions.Stop(:quit) => {
        Console.print("You leave town with the game unfinished.")
        0
      }
      questions.Stop(:input_ended) => io.report(1, "banknote: the input ended before the game did")
      io.Error(reason) => io.report(1, "banknote: {reason}")
    }
  }

  0
}
