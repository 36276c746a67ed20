// Reads what a player types. Whether the move is allowed is for the auction and the day to say.
import ./auction
import ./day { Coins }
import ./town { Resident }

pub fn tidy(typed: [u8]) -> Text { typed.utf8_lossy().trim().lower_ascii() }

// Each of these takes a line that's already tidy.

pub fn bid(line: Str) -> Coins? {
  if abbreviates(line, "pass") { return auction.pass }
  Coins.of(try line.trim_prefix("bid ").trim().to_int())
}

pub fn resident(line: Str) -> Resident? {
  name = line.trim_prefix("pay ").trim_prefix("the ").trim()
  Resident.all.first_where(resident => abbreviates(name, resident.name))
}

pub fn abbreviates(line: Str, word: Str) -> Bool { not line.is_empty() and word.starts_with(line) }

test "a bid is a number of coins, or a pass" {
  expect bid(each("7", "bid 7", "07")) == 7
  expect bid(each("pass", "p", "0")) == auction.pass
  expect bid(each("", "-1", "1.5", "passe", "99999999999999999999")) is none
}

test "a bid of any size is read as it was typed" (amount: Coins) {
  expect bid(tidy(each("{amount}", " Bid {amount}\t"))) == amount
}

test "a resident goes by their name, or any start of it" {
  for one in Resident.all {
    for size in 1..=one.title.size { expect resident(tidy(one.title[..size])) == one }
  }

  expect resident(each("smith", "sm", "the smith", "pay the smith")) == :smith
  expect resident(each("", "smithy", "x")) is none
}
