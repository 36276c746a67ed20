// Who sits at the table.
import unicode
import ./broker { Broker }

pub data Player { name: Text, broker: Broker? }

pub type BadName = unprintable | repeated(Text)

const default_name = "Player"

pub fn names_of(players: [Player]) -> List<Text> { players.map(player => player.name) }

fn computer(broker: Broker) -> Player { Player { name: broker.title, broker } }

// Seats the players in the order given. A broker's name seats that broker, and any other a person.
// Whoever would be left alone at the table is joined by two brokers.
pub fn seat(names: [Text]) -> List<Player> {
  claim if succeeds { result.size >= 2 }

  var players = List<Player>()
  for given in names {
    name = unicode.trim(given)
    if name.is_empty() or name.chars.any(c => c.is_unsafe_to_print()) { fail BadName.unprintable }
    key = unicode.name_key(name)
    if players.any(other => unicode.name_key(other.name) == key) { fail BadName.repeated(name) }
    players.push(match Broker.from_name(name.lower_ascii()) {
      some(broker) => computer(broker)
      none => Player { name, broker: none }
    })
  }

  if players.is_empty() { players.push(Player { name: default_name, broker: none }) }
  if players.size == 1 {
    taken = players[0].broker
    players.push(computer(if taken == :pip { :sable } else { :pip }))
    players.push(computer(if taken == :quill { :sable } else { :quill }))
  }

  players
}

test "a broker's name seats the broker, however it's capitalized" {
  expect seat(["sABLE", " Ann "]) == [computer(:sable), Player { name: "Ann", broker: none }]
}

test "nobody plays alone" {
  expect names_of(seat([])) == ["Player", "Pip", "Quill"]
  expect names_of(seat(["Ann"])) == ["Ann", "Pip", "Quill"]
  expect Set.of(names_of(seat([each(Broker.all).title]))).size == 3
}

test "players can be told apart" {
  expect seat(["Ann", "ann"]) fails :repeated("ann")
  expect seat(["pip", "Pip"]) fails :repeated("Pip")
  expect seat([each("", " ", "a\nb")]) fails :unprintable
}
