import ./players
import ./samples { small_town }

test "the brokers' auction only works out the odds if there's a coach" {
  is_coached = each(false, true)
  seated = players.seat(["Pip", "Quill"])
  var dawn = Dawn(small_town()), rng = random.new(1)
  setup = Setup { players: seated, first: 0, is_coached, is_last_day: true }
  _ = sell_claims([50, 50], setup, edit dawn, edit rng)
  expect (dawn != Dawn(small_town())) == is_coached
}
