// What a game is played with: the deal, who plays each seat, and the computer's level.
import random
import ./computer { Level }
import ./game { Game, Seat }

pub type Controller = human | computer

pub data Setup { deal: Int, first: Controller, second: Controller, level: Level }

pub spec fn Setup.is_person(self, seat: Seat) -> Bool {
  (seat == :first and @first == :human) or (seat == :second and @second == :human)
}

pub fn Setup.controller(self, seat: Seat) -> Controller {
  match seat {
    :first => @first
    :second => @second
  }
}

// The game before its first move, and the numbers that will break the computer's ties.
pub fn Setup.opening(self) -> (Game, random.Rng) {
  var rng = random.new(@deal)
  game = Game.deal(edit rng)
  (game, rng)
}

// The settings as a file spells them, such as "level hard". Each is named like its option.
pub fn Setup.spell(self) -> List<Text> {
  ["deal {@deal}", "first {@first.name}", "second {@second.name}", "level {@level.name}"]
}
