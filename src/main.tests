// These tests run the real main on a simulated machine. The helpers come first, and then a section
// for each subject: the command line and the seed, playing a game, refusals, requests, the odds,
// the coach, auto, brokers, and brokers on the last day.
import server/scenarios { CommandResult, run_command }

// ---- Helpers ----

fn with_game(scene: fn()) { scenarios.run(main, autostart: false, scene) }

// Seed 7's first town has the note with the Smith, and these debts:
//   Baker:  Miller £60, Smith £80, Tailor £80     Miller: Baker £20
//   Doctor: Miller £60                            Smith:  Farmer £20, Tailor £20
//   Farmer: Grocer £60                            Tailor: Baker £60, Doctor £60
//   Grocer: Baker £40, Tailor £60
fn ann_and_bo(input: Str) -> CommandResult { run_command("--seed 7 --days 1 Ann Bo", input: input) }

// Bo outbids Ann for the first lot, and the others go free: Bo opens the even ones.
const bids = "3\n5\n" + "pass\n".repeat(22)

// These are Ann's answers on the first day of seed 201.
const answers_201 = "1\npass\n3\n1\n4\n5\n1\npass\npass\n1\n2\npass\ng\ns\n"

fn coached_day() -> CommandResult {
  input = "15\npass\n7\n9\npass\n10\n11\n6\npass\n5\n1\n7\nb\nodds\nzzz\nb\n"
  run_command("--coach --seed 5 --days 1", input: input)
}

// Returns the lines that tell of the towns, the moves, the purses and the winner.
fn events(game: CommandResult) -> List<Str> {
  words = ["owes", "bids", "passes.", "Sold", "sends", "spots", "makes", "pays", "Coins:", "wins"]
  game.stdout.lines().filter(line => line.words().any(word => words.has(word)))
}

// Returns this player's bid on each lot, with 0 for a pass.
fn bids_of(name: Str, shown: Str) -> List<Int> {
  shown.lines().filter_map(line => {
    if line == "  {name} passes." { return 0 }
    (try line.strip_prefix("  {name} bids ")).trim_suffix(".").to_int()
  })
}

// Returns the first lot's bidding and sale, when Ann bids this amount and Bo passes.
fn first_lot(args: Str, amount: Int) -> Text {
  shown = run_command(args, input: "{amount}\npass\nquit\n").stdout
  lot = shown.cut_text("\n\nLot 2 ").0.cut_text("which ").1 else panic("there's no first lot")
  lot.lines().filter(line => not line.ends_with("?")).map(line => line.trim()).join(" ")
}

// Returns each day's ledger at dawn, without the purses.
fn towns_in(game: CommandResult) -> List<Text> {
  game.stdout.split_text("=== Day ").list()[1..].map(day => "{day.cut_text(" Coins: ").0}")
}

// ---- The command line and the seed ----

test "a bad command line is refused" with scenarios {
  with_game(() => {
    expect run_command("--seed x Ann Bo").exit_code == 2
    no_days = run_command("--days 0")
    expect no_days.exit_code == 2 and no_days.stdout == ""
    expect no_days.stderr.contains("--days must be at least 1")
    for name in ["Ann", "ann"] {
      expect run_command("Ann {name}")
        == CommandResult { exit_code: 2, stderr: "banknote: two players are called {name}\n" }
    }
  })
}

test "a broker that's named alone is joined by the other two" with scenarios {
  with_game(() => {
    game = run_command("pIP --seed 3 --days 1")
    expect game.exit_code == 0 and game.stdout.contains("Coins: Pip 50, Sable 50, Quill 50.\n")
    expect game.stdout.ends_with("""
        Pip         50     50         50       50
        Sable       50     11         10       49
        Quill       50     38         40       52

      Quill wins with 52 coins.

      """)
  })
}

test "a seed gives the same towns whoever plays, and a new one each day" with scenarios {
  with_game(() => {
    towns = towns_in(run_command("--seed 7 pip quill"))
    expect Set.of(towns.map(town => "{town.cut('\n').1 else ""}")).size == 3
    expect towns_in(run_command("--seed 8 pip quill"))[0] != towns[0]

    // Ann and Bo pass, and try each creditor in turn. No broker draws a random number here.
    answers = "pass\nb\nd\nf\ng\nm\ns\nt\n".repeat(200)
    expect towns_in(run_command("--seed 7 Ann Bo", input: answers)) == towns
    expect towns_in(run_command("--seed 7 Ann", input: answers)) == towns
  })
}

test "a game without a seed prints one that plays it again" with scenarios {
  with_game(() => {
    game = run_command("--days 1 pip quill")
    seed = game.stdout.cut_text("(seed ").1?.cut(')').0 else panic("no seed was printed")
    expect run_command("--seed {seed} --days 1 pip quill") == game
    expect run_command("--days 1 pip quill") != game
  })
}

// ---- Playing a game ----

test "two people play a day" with scenarios {
  with_game(() => {
    game = ann_and_bo(bids + "Tailor\nd\nmiller\n")
    expect game.exit_code == 0 and game.stderr == ""
    expect game.stdout.ends_with("\nBo wins with 95 coins.\n")
    expect game.stdout.contains("  Ann bids 3.\nBo, you have 50 coins. Bid 4 or more, or pass?\n")
    expect game.stdout.contains("  Bo bids 5.\n  Sold to Bo for 5 coins.\n")
    expect game.stdout.contains("""
      Bo, whom should the Tailor pay?
        Baker   £60 (Ann)  then on to Miller (Bo) or Smith (Bo) or Tailor (Ann)
        Doctor  £60 (Bo)   then on to Miller (Bo)
        2. The Tailor pays the Doctor (£40 to go). Bo collects 10.
        3. The Doctor pays the Miller (£40 to go). Bo collects 10.
        4. The Miller pays the Baker (paid off). Bo collects 10.
      Ann, whom should the Baker pay?
        Miller  £60 (Bo)   a dead end
        Smith   £80 (Bo)   then on to Farmer (Ann)
        Tailor  £80 (Ann)  then on to Baker (Ann) or Doctor (Bo)
        5. The Baker pays the Miller (£40 to go). Bo collects 10.

      The Miller owes nothing and keeps the note. Its journey today:
        Smith → Tailor → Doctor → Miller → Baker → Miller
      One £20 note paid off £100 of the town's £620 of debt.

             at dawn  spent  collected  at dusk
        Ann       50      0          0       50
        Bo        50      5         50       95
      """)
  })
}

test "purses carry over to the next day, when the next seat goes first" with scenarios {
  with_game(() => {
    shown = run_command("--seed 7 --days 2 Ann Bo", input: bids + "t\nd\nm\nquit\n").stdout
    (_, some(second_day)) = shown.cut_text("=== Day 2 of 2 ===") else panic("there's no second day")
    expect second_day.contains("Coins: Ann 50, Bo 95.\nBo opens the bidding, and will steer first.")
    expect not shown.contains("wins with")
  })
}

test "a game that's left unfinished doesn't end the day" with scenarios {
  with_game(() => {
    quit = ann_and_bo(bids + "t\nquit\n")
    expect quit.exit_code == 0 and quit.stdout.ends_with("with the game unfinished.\n")
    cut = ann_and_bo(bids + "t\n")
    expect cut.exit_code == 1 and cut.stderr == "banknote: the input ended before the game did\n"
    expect quit.stdout == cut.stdout + "You leave town with the game unfinished.\n"
    expect cut.stdout.ends_with("  Doctor  £60 (Bo)   then on to Miller (Bo)\n")
    expect not (quit.stdout + cut.stdout).contains("keeps the note")
  })
}

// ---- Refusals ----

test "a refused move is explained, and costs no coins and no turn" with scenarios {
  with_game(() => {
    clean = ann_and_bo(bids + "t\nd\nm\n").stdout
    clumsy = ann_and_bo(
      "51\nlots\n-2\n\n3\n3\n5\n" + "p\n".repeat(22) + "baker\nsmith\n7\nt\nd\nm\n"
    ).stdout
    expect clumsy.contains("You only have 50 coins.\nAnn, ")
    expect clumsy.contains("You have to bid more than 3.\nBo, ")
    expect clumsy.contains("The Smith owes the Baker nothing.\nAnn, ")
    expect clumsy.cut_text("  1. ").1 == clean.cut_text("  1. ").1
  })
}

test "a longer form of an answer is refused or played like the short one" with scenarios {
  with_game(() => {
    passes = "p\n".repeat(22)
    long = ann_and_bo("51\nbid 3\n3\nbid 5\n{passes}baker\npay the tailor\nthe doc\nMILLER\n")
    expect long == ann_and_bo("51\n3\n3\n5\n{passes}b\nt\nd\nm\n")
    expect long.exit_code == 0 and long.stdout.ends_with("\nBo wins with 95 coins.\n")
    expect long.stdout.contains("""
      You only have 50 coins.
      Ann, you have 50 coins. Bid 1 or more, or pass?
        Ann bids 3.
      Bo, you have 50 coins. Bid 4 or more, or pass?
      You have to bid more than 3.
      Bo, you have 50 coins. Bid 4 or more, or pass?
        Bo bids 5.
      """)
  })
}

test "someone who can't afford to raise isn't asked to" with scenarios {
  with_game(() => {
    expect ann_and_bo("50\nquit\n").stdout.contains("  Ann bids 50.\n  Bo passes.\n")
  })
}

// ---- Requests ----

test "the ledger and the rules can be asked for at any question" with scenarios {
  with_game(() => {
    shown = ann_and_bo("3\n5\nledger\nhelp\nquit\n").stdout
    expect shown.contains("Miller £60 (Bo)  Smith £80")
    expect shown.contains("The Smith has the note. Coins: Ann 50, Bo 45.")
    expect shown.count("Everyone in town owes somebody") == 2
  })
}

test "the ledger shows how things stand, and the same question is put again" with scenarios {
  with_game(() => {
    game = ann_and_bo("3\n5\nledger\n?\n" + "pass\n".repeat(22) + "t\nl\nhelp\nd\nm\n")
    expect game.exit_code == 0 and game.stdout.ends_with("\nBo wins with 95 coins.\n")
    expect game.stdout.contains("""
      The Smith has the note. Coins: Ann 50, Bo 45.
      Bo, you have 45 coins. Bid 1 or more, or pass?
      Everyone in town owes somebody, and there's one £20 note to pay with.
      """)
    expect game.stdout.contains("""
         Baker   owes  Miller £60 (Bo)   Smith £80 (Bo)    Tailor £80 (Ann)
         Doctor  owes  Miller £60 (Bo)
         Farmer  owes  Grocer £60 (Ann)
         Grocer  owes  Baker £40 (Bo)    Tailor £60 (Ann)
         Miller  owes  Baker £20 (Bo)
         Smith   owes  Farmer £20 (Ann)
      £  Tailor  owes  Baker £60 (Ann)   Doctor £60 (Bo)
      The Tailor has the note. Coins: Ann 50, Bo 55.
      Bo, whom should the Tailor pay?
      """)
    expect game.stdout.count("Everyone in town owes somebody") == 3
    expect game.stdout.count("Bo, whom should the Tailor pay?") == 3
  })
}

test "a request can be cut short, but quit has to be typed in full" with scenarios {
  with_game(() => {
    expect ann_and_bo("l\no\nh\n?\nquit\n") == ann_and_bo("ledger\nodds\nhelp\nhelp\n QUIT \n")
    expect ann_and_bo("q\nqui\n3\nquit\n").stdout.contains("  Ann bids 3.\n")
  })
}

// ---- The odds ----

test "the odds can be asked for at a bid, and the question is put again" with scenarios {
  with_game(() => {
    shown = run_command("Ann Bo --seed 15", input: "odds\nquit\n").stdout
    expect shown.contains("\nYou can also type \"ledger\", \"odds\", \"help\" or \"quit\".\n")
    expect shown.contains("""
      Ann, you have 50 coins. Bid 1 or more, or pass?
      If every choice from here on were made at random:
        claim            owed  owner  chance  average
        Baker → Doctor    £60            73%     12.7
        Baker → Miller    £60            87%     13.8
        Doctor → Baker    £40            43%      6.0
        Doctor → Farmer   £80            57%      6.8
        Farmer → Miller   £40            57%      6.7
        Grocer → Tailor   £60            38%      3.8
        Miller → Baker    £20            68%      6.8
        Miller → Smith    £20            75%      7.5
        Miller → Tailor   £40           100%     16.2
        Smith → Baker     £60            38%      3.8
        Smith → Grocer    £20            38%      3.8
        Tailor → Baker    £20           100%     10.0
      Who keeps the note: Farmer <1%, Tailor >99%.
      Average at dusk: Ann 50.0, Bo 50.0.
      Ann, you have 50 coins. Bid 1 or more, or pass?
      """)
  })
}

test "the odds count the lots that are sold, and not a bid on the one for sale" with scenarios {
  with_game(() => {
    game = run_command("Ann Bo --seed 5", input: "4\npass\n6\n7\n3\no\noddss\n3\n OD \nquit\n")
    expect game.stdout.count("""
      If every choice from here on were made at random:
        claim            owed  owner  chance  average
        Baker → Tailor    £40  Ann      >99%     19.8
        Doctor → Grocer   £40  Ann       68%      8.6
        Doctor → Miller   £60            64%      9.1
        Farmer → Baker    £60            85%     11.3
        Farmer → Grocer   £80            64%     11.3
        Grocer → Farmer   £60            71%     12.6
        Grocer → Miller   £80            70%     14.1
        Miller → Baker    £60            71%      8.5
        Miller → Doctor   £60            46%      7.7
        Miller → Smith    £40            49%      6.9
        Smith → Grocer    £60            49%      6.9
        Tailor → Doctor   £20           >99%     10.0
      Who keeps the note: Grocer 1%, Tailor 99%.
      Average at dusk: Ann 67.4, Bo 50.0.
      Bo, you have 50 coins. Bid 4 or more, or pass?
      """)
      == 2
    expect game.stdout.count("Type a number of coins") == 1
    expect game.stdout.contains("You have to bid more than 3.")
  })
}

test "the odds at a steering question have a line for each creditor" with scenarios {
  with_game(() => {
    input = "2\npass\npass\n".repeat(12) + "odds\nd\nt\nb\nt\no\nquit\n"
    shown = run_command("Ann Bo Cy --seed 7 --days 1", input: input).stdout
    expect shown.contains("""
      Who keeps the note: Miller 79%, Smith 21%.
      Average at dusk: Ann 71.1, Bo 76.0, Cy 70.7.
      Average at dusk if the Farmer is paid: Ann 70.2, Bo 78.4, Cy 74.4.
      Average at dusk if the Tailor is paid: Ann 72.0, Bo 73.5, Cy 67.1.
      Ann, whom should the Smith pay?
      """)
    expect shown.contains("""
      Who keeps the note: Miller 81%, Smith 19%.
      Average at dusk: Ann 72.1, Bo 82.5, Cy 77.2.
      Average at dusk if the Baker is paid: Ann 71.4, Bo 90.5, Cy 77.6.
      Average at dusk if the Doctor is paid: Ann 72.8, Bo 74.5, Cy 76.8.
      Ann, whom should the Tailor pay?
      """)
  })
}

test "the odds have a row for a debt that's out of reach, but not one that's paid" with scenarios {
  with_game(() => {
    game = run_command("Ann Bo --days 1 --seed 0", input: "pass\n".repeat(24) + "b\nodds\nquit\n")
    expect game.stdout.contains("""
      If every choice from here on were made at random:
        claim            owed  owner  chance  average
        Doctor → Miller   £60  Ann       57%     10.0
        Farmer → Doctor   £60  Bo        25%      2.5
        Farmer → Miller   £40  Ann       25%      2.5
        Grocer → Baker    £60  Bo        96%      9.6
        Grocer → Farmer   £20  Ann       50%      5.0
        Miller → Doctor   £60  Bo        47%      7.9
        Miller → Grocer   £20  Ann       62%      6.2
        Miller → Smith    £40  Bo        72%      8.4
        Smith → Grocer    £60  Ann       72%      8.4
        Tailor → Miller   £20  Bo         0%      0.0
      Who keeps the note: Baker 96%, Doctor 4%.
      Average at dusk: Ann 92.1, Bo 98.4.
      Average at dusk if the Doctor is paid: Ann 100.3, Bo 106.7.
      Average at dusk if the Grocer is paid: Ann 88.8, Bo 91.3.
      Average at dusk if the Smith is paid: Ann 87.2, Bo 97.3.
      """)
  })
}

test "asking for the odds changes nothing else in a game" with scenarios {
  with_game(() => {
    args = "Ann Quill --seed 1234 --days 1"
    input = "odds\n10\n5\n20\n10\n4\n2\n4\nodds\n5\n6\n1\n4\n7\nodds\ng\nb\n"
    asked = run_command(args, input: input)
    expect asked.exit_code == 0 and asked.stdout.count("If every choice") == 3
    expect events(asked) == events(run_command(args, input: input.replace("odds\n", "")))
  })
}

// ---- The coach ----

test "the coach gives each lot's figures once" with scenarios {
  with_game(() => {
    shown = coached_day().stdout
    expect shown.count("It averages") == 12 and shown.contains("""
      Lot 1 of 12: the Baker owes the Tailor £40, which could earn 20 coins.
        It averages 19.8 coins, and its chance of earning is >99%.
      Player, you have 50 coins. Bid 1 or more, or pass?
        Player bids 15.
        Pip bids 16.
        Quill bids 17.
        Sold to Quill for 17 coins.

      Lot 2 of 12: the Doctor owes the Grocer £40, which could earn 20 coins.
        It averages 8.6 coins, and its chance of earning is 68%.
        Pip bids 9.
      """)
    expect run_command("--coach", input: "x\nodds\nquit\n").stdout.count("It averages") == 1
  })
}

test "the coach compares the creditors each time that a person is asked" with scenarios {
  with_game(() => {
    shown = coached_day().stdout
    expect shown.count("""
      Player, whom should the Farmer pay?
        Baker   £40 (Quill)  then on to Tailor (Quill)
        Grocer  £80 (Pip)    then on to Farmer (Player) or Miller (Pip)
      Average at dusk if the Baker is paid: Player 34.0, Pip 15.0, Quill 50.0.
      Average at dusk if the Grocer is paid: Player 60.4, Pip 43.3, Quill 49.5.
      """)
      == 3

    // That's four questions and one request, and nothing for a broker or a forced payment.
    expect shown.count("Average at dusk if") == 2 * 5
  })
}

test "the coach copes with a town of long journeys" with scenarios {
  with_game(() => {
    game = run_command("Ann Bo --coach --seed 12219", input: "pass\n".repeat(24) + "odds\nquit\n")
    expect game.stdout.count("""
      Average at dusk if the Baker is paid: Ann 211.6, Bo 189.6.
      Average at dusk if the Miller is paid: Ann 216.5, Bo 203.4.
      Average at dusk if the Smith is paid: Ann 220.9, Bo 207.8.
      """)
      == 3
    expect game.stdout.contains("""
        Tailor → Baker    £60  Ann      100%     27.2
        Tailor → Doctor   £60  Bo        99%     25.7
      Who keeps the note: Baker 100%.
      Average at dusk: Ann 216.3, Bo 200.3.
      """)
  })
}

test "the coach reviews the claims after the accounts" with scenarios {
  with_game(() => {
    expect coached_day().stdout.ends_with("""
        Quill        50     40         40       50

      How the claims did:
        claim            owner   cost  average  earned  profit
        Baker → Tailor   Quill     17     19.8      20       3
        Doctor → Grocer  Pip        9      8.6      10       1
        Doctor → Miller  Player     7      9.1       0      -7
        Farmer → Baker   Quill     13     11.3      20       7
        Farmer → Grocer  Pip        9     11.3       0      -9
        Grocer → Farmer  Player    10     12.6      10       0
        Grocer → Miller  Pip       27     14.1       0     -27
        Miller → Baker   Player     6      8.5       0      -6
        Miller → Doctor  Quill     10      7.7       0     -10
        Miller → Smith   Player     5      6.9       0      -5
        Smith → Grocer   Player     1      6.9       0      -1
        Tailor → Doctor  Player     7     10.0      10       3

      Quill wins with 50 coins.

      """)
  })
}

test "the coach reviews each day, even for brokers, and a free claim cost 0" with scenarios {
  with_game(() => {
    shown = run_command("Pip Quill Sable --coach --seed 146 --days 2").stdout
    expect shown.count("How the claims did:") == 2 and shown.count("It averages") == 24
    expect not shown.contains("Average at dusk")
    expect shown.ends_with("""
        Smith → Grocer   Quill     0      4.4       0       0
        Smith → Tailor   Quill     7      5.2      10       3
        Tailor → Farmer  Sable     7     10.0      10       3

      Quill wins with 80 coins.

      """)
  })
}

test "the coach changes nothing else in a game" with scenarios {
  with_game(() => {
    args = "{each("Pip Quill Sable", "Ann Quill")} --seed 146 --days 2"
    input = "3\npass\nb\nd\nf\ng\nm\ns\nt\n".repeat(100)
    plain = run_command(args, input: input)
    expect plain.exit_code == 0 and not plain.stdout.lower_ascii().contains("average")
    expect events(run_command("--coach {args}", input: input)) == events(plain)
  })
}

// ---- Auto ----

test "auto makes the rest of the day's bids, and prints no figures" with scenarios {
  with_game(() => {
    game = run_command("--seed 7 --days 1", input: "auto\nf\nm\n")
    expect game.exit_code == 0 and game.stdout.ends_with("\nQuill wins with 62 coins.\n")
    expect game.stdout.contains("""
      Type "auto" at a bid to have the rest of that day's bids made for you.
      You can also type "ledger", "odds", "help" or "quit".
      """)
    expect game.stdout.contains("""
      Player, you have 50 coins. Bid 1 or more, or pass?
        Player goes on auto for the rest of today's auction.
        Player bids 5.
        Pip bids 8.
      """)
    expect bids_of("Player", game.stdout) == [5, 5, 5, 7, 5, 0, 2, 0, 0, 5, 0, 7]
    expect game.stdout.count("or pass?") == 1 and game.stdout.count("Player, whom should") == 2
    expect not game.stdout.contains("average")
  })
}

test "auto goes by the coach's averages, and a lot with no bids still goes free" with scenarios {
  with_game(() => {
    shown = run_command("--coach --seed 464 --days 1", input: "2\np\n AUTO \nd\nd\n").stdout
    expect shown.contains("""
        It averages 30.0 coins, and its chance of earning is 100%.
        Quill bids 18.
      Player, you have 50 coins. Bid 19 or more, or pass?
        Player goes on auto for the rest of today's auction.
        Player bids 22.
      """)
    expect shown.contains("""
        It averages 1.0 coins, and its chance of earning is 10%.
        Pip passes.
        Quill passes.
        Player passes.
        No bids, so it goes free to Pip.
      """)
    expect bids_of("Player", shown) == [2, 0, 22, 13, 0, 3, 3, 0, 12, 11, 0, 0]
    expect shown.ends_with("\nPlayer wins with 54 coins.\n")
  })
}

test "whoever isn't on auto is asked as usual" with scenarios {
  with_game(() => {
    input = "auto\np\n6\nodds\np\n3\n" + "pass\n".repeat(8) + "quit\n"
    shown = run_command("Ann Bo --seed 228", input: input).stdout
    expect bids_of("Ann", shown) == [1, 10, 5, 0, 4, 6, 7, 4, 7, 1, 1, 1]
    expect bids_of("Bo", shown) == [0, 6, 0, 3, 0, 0, 0, 0, 0, 0, 0, 0]
    expect shown.count("Ann, you have") == 1 and shown.count("Bo, you have") == 13
    expect shown.contains("Coins: Ann 3, Bo 47.\n\nAnn, whom should the Smith pay?")
  })
}

test "everyone can be on auto, and each still steers" with scenarios {
  with_game(() => {
    game = run_command("Ann Bo Cy --seed 130 --days 1", input: "auto\nauto\nauto\ng\ng\ng\n")
    expect bids_of("Ann", game.stdout) == [1, 0, 0, 1, 0, 0, 11, 0, 0, 10, 0, 0]
    expect bids_of("Bo", game.stdout) == [0, 1, 0, 0, 0, 0, 0, 11, 0, 0, 6, 0]
    expect bids_of("Cy", game.stdout) == [0, 0, 1, 0, 0, 0, 0, 0, 10, 0, 0, 12]
    for name in ["Ann", "Bo", "Cy"] {
      expect game.stdout.count("  {name} goes on auto") == 1
      expect game.stdout.count("{name}, whom should the Farmer pay?") == 1
    }

    expect game.stdout.ends_with("\nAnn wins with 77 coins.\n")
  })
}

test "auto ends with the day" with scenarios {
  with_game(() => {
    input = "p\n".repeat(6) + "auto\ns\ns\ns\np\np\nquit\n"
    shown = run_command("Ann Sable --seed 60 --days 2", input: input).stdout
    (first_day, some(second_day)) = shown.cut_text("=== Day 2") else panic("there's no second day")
    expect bids_of("Ann", first_day) == [0, 0, 0, 0, 0, 0, 7, 7, 14, 4, 4, 0]
    expect bids_of("Ann", second_day) == [0, 0] and second_day.count("Ann, you have 35 coins.") == 3
  })
}

test "the odds, the coach and auto all go by each day's own town" with scenarios {
  with_game(() => {
    input = "odds\npass\nauto\nb\nb\nodds\npass\nauto\nm\nm\nm\nm\nd\n"
    game = run_command("Ann Quill --coach --seed 31 --days 2", input: input)
    expect game.exit_code == 0 and game.stdout.ends_with("\nQuill wins with 185 coins.\n")

    (first_day, some(second_day)) = game.stdout.cut_text("=== Day 2") else panic("there's one day")
    expect first_day.contains("  It averages 39.6 coins, and its chance of earning is 100%.\n")
    expect first_day.contains("  Baker → Smith     £80           100%     39.6\n")
    expect first_day.contains("  Baker → Smith    Quill     1     39.6      40      39\n")
    expect bids_of("Ann", first_day) == [0, 5, 5, 0, 1, 1, 7, 7, 7, 22, 0, 0]

    expect second_day.contains("  It averages 11.3 coins, and its chance of earning is 100%.\n")
    expect second_day.contains("  Baker → Doctor    £60           100%     11.3\n")
    expect second_day.contains("  Baker → Doctor   Quill     4     11.3      10       6\n")
    expect bids_of("Ann", second_day) == [0, 4, 6, 7, 4, 4, 0, 2, 2, 13, 5, 6]
  })
}

test "auto has to be typed in full, and makes no sense when steering" with scenarios {
  with_game(() => {
    input = "a\naut\nauto 5\n" + "pass\n".repeat(23) + "auto\nAuto\nquit\n"
    shown = run_command("Ann Bo --seed 80", input: input).stdout
    expect shown.count("Type a number of coins that you can afford, or \"pass\".\n") == 3
    expect shown.count("goes on auto") == 1
    expect shown.contains("today's auction.\n  Ann bids 2.\n  Sold to Ann for 2 coins.\n")
    expect shown.count("Type a creditor's name, or its first letter.\nAnn, whom should") == 1
  })
}

test "auto spends the last coins on the first lot that they can buy" with scenarios {
  with_game(() => {
    // Ann has 6 coins left after the first lot. Auto would bid 10 on the second, and 5 on the
    // third.
    input = "44\np\np\nauto\n" + "p\n".repeat(10) + "quit\n"
    shown = run_command("Ann Bo --seed 228", input: input).stdout
    expect bids_of("Ann", shown) == [44, 6, 0, 0, 0, 0, 0, 0, 0, 0, 0, 0]
    expect shown.count("Ann, you have") == 2 and shown.contains("Coins: Ann 0, Bo 50.")
  })
}

test "auto bids the whole purse if that's less than its usual bid" with scenarios {
  with_game(() => {
    shown = run_command("--coach --seed 14", input: "auto\nquit\n").stdout
    expect shown.contains("""
        It averages 24.0 coins, and its chance of earning is 98%.
        Quill bids 9.
        Player bids 10.
        Pip passes.
        Sold to Player for 10 coins.
      """)
    expect bids_of("Player", shown)[8..] == [10, 0, 0, 0] and shown.count("or pass?") == 1
    expect shown.contains("Coins: Player 0, Pip 0, Quill 0.\n\nPlayer, whom should the Grocer pay?")
  })
}

test "someone whose whole purse is outbid stays on auto, and bids it again" with scenarios {
  with_game(() => {
    game = run_command("Ann Bo --seed 25 --days 1", input: "auto\nauto\ng\nb\ng\nt\nb\nd\n")
    expect bids_of("Ann", game.stdout)[6..] == [5, 0, 5, 0, 5, 0]
    expect bids_of("Bo", game.stdout)[6..] == [7, 19, 6, 5, 0, 0]
    expect game.exit_code == 0 and game.stdout.count("or pass?") == 2
    expect game.stdout.ends_with("\nAnn and Bo share the win with 100 coins each.\n")
  })
}

test "a game on auto goes as if the same bids had been typed" with scenarios {
  with_game(() => {
    args = "--seed 7 --days 2"
    on_auto = run_command(args, input: "auto\nf\nm\nquit\n")
    typed = run_command(args, input: "5\n5\n5\n7\n5\np\n2\np\np\n5\np\n7\nf\nm\nquit\n")
    expect on_auto.stdout.contains("=== Day 2") and events(on_auto) == events(typed)
  })
}

// ---- Brokers ----

test "brokers play a game by themselves, and the same one for the same seed" with scenarios {
  with_game(() => {
    game = run_command("--seed 7 pip quill sable")
    expect game.exit_code == 0 and game.stdout.contains("keeps the note")
    expect game.stdout.contains("spots a profitable loop")
    expect game.stdout.contains("makes for a dead end")
    expect run_command("--seed 7 pip quill sable") == game
  })
}

test "a broker that would open above what a lot could earn bids just that" with scenarios {
  with_game(() => {
    game = run_command("Quill Pip --seed 94")
    expect game.exit_code == 0 and game.stdout.contains("""
      Lot 12 of 12: the Tailor owes the Grocer £20, which could earn 10 coins.
        Pip bids 10.
        Quill passes.
        Sold to Pip for 10 coins.
      """)
    expect game.stdout.ends_with("""
        Quill      184     23         40      201
        Pip        126     49         20       97

      Quill wins with 201 coins.

      """)
    expect run_command("Pip Ann --seed 110", input: "quit\n").stdout.contains(
      "could earn 10 coins.\n  Pip bids 10.\nAnn, you have 50 coins. Bid 11 or more, or pass?\n"
    )
  })
}

test "a broker raises as far as what a lot could earn, and no further" with scenarios {
  with_game(() => {
    expect first_lot("Ann Bo Pip --seed 16", 10)
      == "could earn 10 coins. Ann bids 10. Bo passes. Pip passes. Sold to Ann for 10 coins."
    expect first_lot("Ann Bo Quill --seed 177", 30)
      == "could earn 30 coins. Ann bids 30. Bo passes. Quill passes. Sold to Ann for 30 coins."
    expect first_lot("Ann Bo Sable --seed 342", 20)
      == "could earn 20 coins. Ann bids 20. Bo passes. Sable passes. Sold to Ann for 20 coins."
    expect first_lot("Ann Bo Sable --seed 342", 19)
      == "could earn 20 coins. Ann bids 19. Bo passes. Sable bids 20. Sold to Sable for 20 coins."
  })
}

test "what a lot could earn changes no lower bid, and doesn't limit a person" with scenarios {
  with_game(() => {
    // Quill thinks that this claim is worth more than 30, and opens with a share of that worth.
    expect first_lot("Quill Ann Bo --seed 177", 45)
      == "could earn 30 coins. Quill bids 19. Ann bids 45. Bo passes. Sold to Ann for 45 coins."

    // Pip has to pass on the first lot, but skipping its guesses there would change its later bids.
    shown = run_command("Ann Pip --seed 7 --days 1", input: "50\n").stdout
    expect bids_of("Pip", shown) == [0, 9, 1, 1, 0, 1, 0, 9, 0, 0, 1, 9]
  })
}

// ---- Brokers on the last day ----

test "on the last day, a broker takes a sure win, and announces no aim" with scenarios {
  with_game(() => {
    shown = run_command("Pip Quill Sable --seed 240").stdout
    expect shown.contains("\nSable sends the note to the Grocer.\n 11. The Smith pays the Grocer")
    expect shown.ends_with("\nSable wins with 93 coins.\n")
  })
}

test "a one-day game's only day is its last" with scenarios {
  with_game(() => {
    shown = run_command("Ann --seed 201 --days 1", input: answers_201).stdout
    expect shown.contains("\nQuill sends the note to the Tailor.\n 10. The Grocer pays the Tailor")
    expect shown.ends_with("\nQuill wins with 78 coins.\n")
  })
}

test "on an earlier day, a broker doesn't steer to be ahead at dusk" with scenarios {
  with_game(() => {
    shown = run_command("Ann --seed 201 --days 2", input: answers_201 + "quit\n").stdout
    expect shown.contains("\nQuill makes for a dead end at the Baker's door.\n 10. The Grocer pays")
    expect shown.contains("Coins: Ann 71, Pip 41, Quill 68.\nPip opens the bidding")
  })
}

test "a broker makes sure of a shared win" with scenarios {
  with_game(() => {
    input = "1\n4\n5\n1\n4\n3\n1\npass\npass\n1\npass\n1\ng\ng\ns\n"
    shown = run_command("Ann --seed 248 --days 1", input: input).stdout
    expect shown.contains("\nQuill sends the note to the Baker.\n 18. The Doctor pays the Baker")
    expect shown.ends_with("\nPip and Quill share the win with 90 coins each.\n")
  })
}

test "even Pip sees a sure win that's several choices away" with scenarios {
  with_game(() => {
    input = "1\npass\npass\n1\npass\n6\n1\npass\n1\n1\n1\n1\nf\nf\ng\ng\n"
    shown = run_command("Ann --seed 218 --days 1", input: input).stdout
    expect shown.contains("\nPip sends the note to the Baker.\n 16. The Smith pays the Baker")
    expect shown.contains("\nPip makes for a dead end at the Farmer's door.\n 22. The Smith pays")
    expect shown.ends_with("\nPip wins with 100 coins.\n")
  })
}
