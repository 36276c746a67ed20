# One Banknote in Town

A debt-buying game for the terminal. Seven townsfolk owe each other money, and there's one £20 note
to pay with. Buy claims on their debts, then steer the note along your claims and away from your
rivals'. The computer brokers look for profitable loops and dead ends, and say when they find one.

    stet build
    tmp/main                            # you against the brokers Pip and Quill
    tmp/main Ann Bo Sable --days 1      # two people and a broker, for one day
    tmp/main Pip Quill Sable --seed 7   # watch the brokers

Pip (easy), Quill and Sable (hard) are brokers, and any other name is a person at the keyboard.

## How to play
Everyone starts with 50 coins, and whoever has the most after three days wins. Each day brings
twelve new debts.

1. **Bid.** The claim on each debt is sold in turn, and the bidding goes once round the table. Type
   a number to beat the best bid, or `pass`. If nobody bids, it goes free to whoever spoke first.
2. **Steer.** Take turns choosing which creditor the note's holder pays, by name or initial. Each
   payment takes £20 off that debt, and earns 10 coins for the claim's owner, whoever chose it. A
   holder with one creditor pays without using up anyone's turn.
3. **Stop.** The day ends when the note reaches someone who owes nothing. Its journey is printed,
   and the claims that are left are worthless.

You can type `ledger`, `help` or `quit` at any question. This is part of a day:

    Quill spots a profitable loop: Baker → Smith → Farmer → Grocer → Baker.
      5. The Baker pays the Smith (£60 to go). Quill collects 10.
      6. The Smith pays the Farmer (paid off). Pip collects 10.
      7. The Farmer pays the Grocer (£40 to go). Quill collects 10.
    Player, whom should the Grocer pay?
      Baker   £40 (Pip)    then on to Miller (Quill) or Smith (Quill) or Tailor (Player)
      Tailor  £60 (Quill)  then on to Baker (Player) or Doctor (Pip)

## What's proved
- The note can be paid along any unpaid debt of its holder, and along no other. The recorded journey
  is unbroken.
- A payment takes exactly the note's value off that one debt. Nobody pays more than they owe, and
  no resident ends up richer or poorer.
- A payment earns one commission for the claim's owner, and changes no other purse.
- The note never stops while its holder has someone to pay, unless the game itself is cut short.
- A claim is sold at the highest bid made for it. The buyer pays that, nobody else pays, and nobody
  can bid more than they have.
- A refused bid or payment changes nothing, and brokers only propose moves that are allowed.
- The winners are exactly those with the most coins.

## What's only tested
Dealing a town where everyone owes somebody, whose turn it is to bid or steer, carrying claims and
purses from the auction to the day and on to the next, how well the brokers play, reading what you
type, and all that's printed. test/audit.py plays the built program, and checks its printed games
against books of its own.
