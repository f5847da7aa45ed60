// The game that the pilot plays behind the menu.
import ./coast { Coast, coasts }
import ./game { Game }
import ./pilot { Pilot }

pub var game = Game(coasts[0])
var pilot = Pilot()

pub fn begin(coast: Coast) {
  @game = Game(coast)
  @pilot = Pilot()
}

pub fn tick() {
  @pilot.act(edit @game)
  _ = @game.tick()
}

// It's a time-lapse, which hurries through the early years.
pub fn speed() -> F64 {
  if @game.year() < 25 { 9.0 } else { 3.0 }
}
