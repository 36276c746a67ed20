// Runs the morning's auction at the terminal, with each bid from a person, a broker or auto.
import random
import ./auction { Auction, Start, pass }
import ./auto { is_highest_within }
import ./broker { Broker }
import ./dawn { Dawn }
import ./day { Coins, Seat, could_earn }
import ./odds { Odds }
import ./players { Player, names_of }
import ./questions { ask_for_bid }
import ./setup { Setup }
import ./view

spec fn has_asked_for_auto(seat: Seat) -> Bool {
  any ask_for_bid(auction, _, _) returned :auto { auction.bidder() == seat }
}

fn next_bid(
  auction: Auction,
  setup: Setup,
  edit dawn: Dawn,
  edit on_auto: Set<Seat>,
  edit rng: random.Rng,
) -> Coins {
  claim if succeeds { auction.refusal(result) is none }

  // The bid is the bidder's own. A person is asked, unless they're on auto or can't afford to
  // raise.
  claim if succeeds {
    match setup.players[auction.bidder()].broker {
      some(broker) => questions.ask never called
        and last Broker.bid(broker, auction, dawn.town, setup.first) returned result
      none if (old on_auto).has(auction.bidder()) =>
        questions.ask never called and last auto.bid(auction) returned result
      none if auction.purses[auction.bidder()] > auction.best.amount => {
        last ask_for_bid(auction) returned reply and match reply {
          :bid(amount) => result == amount
          :auto => last auto.bid(auction) returned result
        }
      }
      none => questions.ask never called and result == pass
    }
  }

  // Nobody goes on auto but by asking for it, and nobody comes off it.
  claim every seat: Seat {
    on_auto.has(seat) == ((old on_auto).has(seat) or has_asked_for_auto(seat))
  }

  claim dawn.town == old dawn.town
  claim ask_for_bid.calls.size <= 1
  claim fails == questions.ask failed _

  seat = auction.bidder()
  if setup.players[seat].broker is some(broker) {
    return broker.bid(auction, dawn.town, setup.first, edit rng)
  }

  if on_auto.has(seat) { return auto.bid(auction, dawn.odds()) }

  // There's no point in asking someone who can't afford to raise.
  if auction.purses[seat] <= auction.best.amount { return pass }
  if ask_for_bid(auction, setup, edit dawn) is :bid(amount) { return amount }

  Console.print(view.on_auto(setup.players[seat].name))
  on_auto.add(seat)
  auto.bid(auction, dawn.odds())
}

// Says that just the people who have asked for auto are on it.
spec fn follows_requests(on_auto: Set<Seat>, players: [Player]) -> Bool {
  every seat: Seat {
    on_auto.has(seat) == has_asked_for_auto(seat)
      and if on_auto.has(seat) { seat < players.size and players[seat].broker is none }
  }
}

pub fn sell_claims(
  purses: [Coins],
  setup: Setup,
  edit dawn: Dawn,
  edit rng: random.Rng,
) -> Auction {
  spec town = old dawn.town
  claim dawn.town == town

  // The auction starts with the purses at dawn, and sells every claim.
  claim if succeeds {
    result.start == Start { purses, opener: setup.first } and result.owners.size == town.debts.size
  }

  // Each bid that a player settles on is made once, as it is, and is accepted.
  claim before Auction.bid(auction, amount) {
    last next_bid(auction, setup, given) returned amount
      and given.town == town
      and next_bid.calls.size == Auction.bid.calls.size + 1
  }

  claim if succeeds { next_bid.calls.size == Auction.bid.calls.size }
  claim Auction.bid never failed
  claim fails == questions.ask failed _

  // No bid that's made in a broker's name is more than the claim could earn.
  claim before Auction.bid(auction, amount) {
    if setup.players[auction.bidder()].broker is not none {
      amount <= could_earn(town.debts[auction.lot()])
    }
  }

  // Auto only bids for someone who has asked for it in this auction, and they aren't asked again.
  claim before auto.bid(auction, _) { has_asked_for_auto(auction.bidder()) }
  claim before ask_for_bid(auction, _, _) { not has_asked_for_auto(auction.bidder()) }

  // From then on, no bid in their name is more than three quarters of the lot's average. Nor do
  // they pass, or bid less, when they could have made a higher bid within that.
  claim before Auction.bid(auction, amount) {
    if has_asked_for_auto(auction.bidder()) {
      last Odds.average(used, auction.lot()) returned average
        and used.town == town
        and is_highest_within(amount, auction, average)
    }
  }

  var auction = Auction(purses, setup.first), on_auto = Set<Seat>()
  while auction.lot() < dawn.town.debts.size {
    invariant dawn.town == town and follows_requests(on_auto, setup.players)

    Console.print("\n{view.lot(dawn.town, auction.lot())}")
    if setup.is_coached { Console.print(view.lot_odds(dawn.odds(), auction.lot())) }
    loop {
      invariant dawn.town == town and follows_requests(on_auto, setup.players)

      name = setup.players[auction.bidder()].name
      amount = next_bid(auction, setup, edit dawn, edit on_auto, edit rng)
      sale = auction.bid(amount) catch _ { panic("the bid was checked") }
      Console.print(view.bid(name, amount))
      if sale is some(won) {
        Console.print(view.sale(won, names_of(setup.players)))
        break
      }
    }
  }

  auction
}
