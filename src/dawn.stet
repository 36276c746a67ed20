// The town as it stands from dawn until the note sets out, and its odds. The coach, auto and anyone
// who asks during the auction all get these same odds.
import ./odds { Odds }
import ./town { Town }

pub type Dawn { pub readonly town: Town, known: Frozen<Odds>? = none }
  claim if @known is some(odds) { odds.town == @town }

pub fn Dawn.new(town: Town) -> Dawn {
  claim result.town == town

  Dawn { town }
}

// Works the odds out when they're first wanted, so a game that needs none works none out.
pub fn Dawn.odds(edit self) -> Frozen<Odds> {
  claim @town == old @town and result.town == @town

  if @known is none { @known = Frozen.of(Odds(@town)) }
  @known else panic("they were just worked out")
}
