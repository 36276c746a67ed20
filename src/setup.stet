// What's settled before a day begins, and stays the same until dusk.
import ./day { Seat }
import ./players { Player }

pub data Setup {
  players: [Player],
  first: Seat,  // who opens the bidding and steers first
  is_coached: Bool,
  is_last_day: Bool,
}
