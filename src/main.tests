// These tests run the real main on a simulated machine.
import server/scenarios { CommandResult, run_command }

fn with_game(scene: fn()) { scenarios.run(main, autostart: false, scene) }

// Seed 7's first town has the note with the Smith, and these debts:
//   Baker:  Miller £60, Smith £80, Tailor £80     Miller: Baker £20
//   Doctor: Miller £60                            Smith:  Farmer £20, Tailor £20
//   Farmer: Grocer £60                            Tailor: Baker £60, Doctor £60
//   Grocer: Baker £40, Tailor £60
fn ann_and_bo(input: Str) -> CommandResult { run_command("--seed 7 --days 1 Ann Bo", input: input) }

// Bo outbids Ann for the first lot, and the others go free: Bo opens the even ones.
const bids = "3\n5\n" + "pass\n".repeat(22)

test "two people play a day" with scenarios {
  with_game(() => {
    game = ann_and_bo(bids + "Tailor\nd\nmiller\n")
    expect game.exit_code == 0 and game.stderr == ""
    expect game.stdout.ends_with("\nBo wins with 95 coins.\n")
    expect game.stdout.contains("  Ann bids 3.\nBo, you have 50 coins. Bid 4 or more, or pass?\n")
    expect game.stdout.contains("  Bo bids 5.\n  Sold to Bo for 5 coins.\n")
    expect game.stdout.contains("""
      Bo, whom should the Tailor pay?
        Baker   £60 (Ann)  then on to Miller (Bo) or Smith (Bo) or Tailor (Ann)
        Doctor  £60 (Bo)   then on to Miller (Bo)
        2. The Tailor pays the Doctor (£40 to go). Bo collects 10.
        3. The Doctor pays the Miller (£40 to go). Bo collects 10.
        4. The Miller pays the Baker (paid off). Bo collects 10.
      Ann, whom should the Baker pay?
        Miller  £60 (Bo)   a dead end
        Smith   £80 (Bo)   then on to Farmer (Ann)
        Tailor  £80 (Ann)  then on to Baker (Ann) or Doctor (Bo)
        5. The Baker pays the Miller (£40 to go). Bo collects 10.

      The Miller owes nothing and keeps the note. Its journey today:
        Smith → Tailor → Doctor → Miller → Baker → Miller
      One £20 note paid off £100 of the town's £620 of debt.

             at dawn  spent  collected  at dusk
        Ann       50      0          0       50
        Bo        50      5         50       95
      """)
  })
}

test "a refused move is explained, and costs no coins and no turn" with scenarios {
  with_game(() => {
    clean = ann_and_bo(bids + "t\nd\nm\n").stdout
    clumsy = ann_and_bo(
      "51\nlots\n-2\n\n3\n3\n5\n" + "p\n".repeat(22) + "baker\nsmith\n7\nt\nd\nm\n"
    ).stdout
    expect clumsy.contains("You only have 50 coins.\nAnn, ")
    expect clumsy.contains("You have to bid more than 3.\nBo, ")
    expect clumsy.contains("The Smith owes the Baker nothing.\nAnn, ")
    expect clumsy.cut_text("  1. ").1 == clean.cut_text("  1. ").1
  })
}

test "the ledger and the rules can be asked for at any question" with scenarios {
  with_game(() => {
    shown = ann_and_bo("3\n5\nledger\nhelp\nquit\n").stdout
    expect shown.contains("Miller £60 (Bo)  Smith £80")
    expect shown.contains("The Smith has the note. Coins: Ann 50, Bo 45.")
    expect shown.count("Everyone in town owes somebody") == 2
  })
}

test "only quit has to be typed in full" with scenarios {
  with_game(() => {
    expect ann_and_bo("l\nh\n?\nquit\n") == ann_and_bo("ledger\nhelp\nhelp\n QUIT \n")
    expect ann_and_bo("q\nqui\n3\nquit\n").stdout.contains("  Ann bids 3.\n")
  })
}

test "a game that's left unfinished doesn't end the day" with scenarios {
  with_game(() => {
    quit = ann_and_bo(bids + "t\nquit\n")
    expect quit.exit_code == 0 and quit.stdout.ends_with("with the game unfinished.\n")
    cut = ann_and_bo(bids + "t\n")
    expect cut.exit_code == 1 and cut.stderr == "banknote: the input ended before the game did\n"
    expect not (quit.stdout + cut.stdout).contains("keeps the note")
  })
}

test "someone who can't afford to raise isn't asked to" with scenarios {
  with_game(() => {
    expect ann_and_bo("50\nquit\n").stdout.contains("  Ann bids 50.\n  Bo passes.\n")
  })
}

test "brokers play a game by themselves, and the same one for the same seed" with scenarios {
  with_game(() => {
    game = run_command("--seed 7 pip quill sable")
    expect game.exit_code == 0 and game.stdout.contains("keeps the note")
    expect game.stdout.contains("spots a profitable loop")
    expect game.stdout.contains("makes for a dead end")
    expect run_command("--seed 7 pip quill sable") == game
  })
}

test "a broker that would open above what a lot could earn bids just that" with scenarios {
  with_game(() => {
    game = run_command("Quill Pip --seed 94")
    expect game.exit_code == 0 and game.stdout.contains("""
      Lot 12 of 12: the Tailor owes the Grocer £20, which could earn 10 coins.
        Pip bids 10.
        Quill passes.
        Sold to Pip for 10 coins.
      """)
    expect game.stdout.ends_with("""
        Quill      184     23         40      201
        Pip        126     49         20       97

      Quill wins with 201 coins.

      """)
    expect run_command("Pip Ann --seed 110", input: "quit\n").stdout.contains(
      "could earn 10 coins.\n  Pip bids 10.\nAnn, you have 50 coins. Bid 11 or more, or pass?\n"
    )
  })
}

// Returns the first lot's bidding and sale, when Ann bids this amount and Bo passes.
fn first_lot(args: Str, amount: Int) -> Text {
  shown = run_command(args, input: "{amount}\npass\nquit\n").stdout
  lot = shown.cut_text("\n\nLot 2 ").0.cut_text("which ").1 else panic("there's no first lot")
  lot.lines().filter(line => not line.ends_with("?")).map(line => line.trim()).join(" ")
}

test "a broker raises as far as what a lot could earn, and no further" with scenarios {
  with_game(() => {
    expect first_lot("Ann Bo Pip --seed 16", 10)
      == "could earn 10 coins. Ann bids 10. Bo passes. Pip passes. Sold to Ann for 10 coins."
    expect first_lot("Ann Bo Quill --seed 177", 30)
      == "could earn 30 coins. Ann bids 30. Bo passes. Quill passes. Sold to Ann for 30 coins."
    expect first_lot("Ann Bo Sable --seed 342", 20)
      == "could earn 20 coins. Ann bids 20. Bo passes. Sable passes. Sold to Ann for 20 coins."
    expect first_lot("Ann Bo Sable --seed 342", 19)
      == "could earn 20 coins. Ann bids 19. Bo passes. Sable bids 20. Sold to Sable for 20 coins."
  })
}

test "what a lot could earn changes no lower bid, and doesn't limit a person" with scenarios {
  with_game(() => {
    // Quill thinks that this claim is worth more than 30, and opens with a share of that worth.
    expect first_lot("Quill Ann Bo --seed 177", 45)
      == "could earn 30 coins. Quill bids 19. Ann bids 45. Bo passes. Sold to Ann for 45 coins."

    // Pip has to pass on the first lot, but skipping its guesses there would change its later bids.
    shown = run_command("Ann Pip --seed 7 --days 1", input: "50\n").stdout
    expect shown.lines().filter_map(line => line.strip_prefix("  Pip bids "))
      == ["9.", "1.", "1.", "1.", "9.", "1.", "9."]
  })
}

// Returns each day's ledger at dawn, without the purses.
fn towns_in(game: CommandResult) -> List<Text> {
  game.stdout.split_text("=== Day ").list()[1..].map(day => "{day.cut_text(" Coins: ").0}")
}

test "a seed gives the same towns whoever plays, and a new one each day" with scenarios {
  with_game(() => {
    towns = towns_in(run_command("--seed 7 pip quill"))
    expect Set.of(towns.map(town => "{town.cut('\n').1 else ""}")).size == 3
    expect towns_in(run_command("--seed 8 pip quill"))[0] != towns[0]

    // Ann and Bo pass, and try each creditor in turn. No broker draws a random number here.
    answers = "pass\nb\nd\nf\ng\nm\ns\nt\n".repeat(200)
    expect towns_in(run_command("--seed 7 Ann Bo", input: answers)) == towns
    expect towns_in(run_command("--seed 7 Ann", input: answers)) == towns
  })
}

test "a game without a seed prints one that plays it again" with scenarios {
  with_game(() => {
    game = run_command("--days 1 pip quill")
    seed = game.stdout.cut_text("(seed ").1?.cut(')').0 else panic("no seed was printed")
    expect run_command("--seed {seed} --days 1 pip quill") == game
    expect run_command("--days 1 pip quill") != game
  })
}

test "purses carry over to the next day, when the next seat goes first" with scenarios {
  with_game(() => {
    shown = run_command("--seed 7 --days 2 Ann Bo", input: bids + "t\nd\nm\nquit\n").stdout
    (_, some(second_day)) = shown.cut_text("=== Day 2 of 2 ===") else panic("there's no second day")
    expect second_day.contains("Coins: Ann 50, Bo 95.\nBo opens the bidding, and will steer first.")
    expect not shown.contains("wins with")
  })
}

test "a bad command line is refused" with scenarios {
  with_game(() => {
    expect run_command("--seed x Ann Bo").exit_code == 2
    expect run_command("--days 0").exit_code == 2
    expect run_command("Ann Ann")
      == CommandResult { exit_code: 2, stderr: "banknote: two players are called Ann\n" }
  })
}
