// What a game is played with: the deal, who plays each seat, and the computer's level.
import random
import ./computer { Level }
import ./game { Game, Seat }

pub type Controller = human | computer

pub data Setup { deal: Int, first: Controller, second: Controller, level: Level }

// A setting has the same name in a file and as an option. They're in the order of a file's lines.
pub type SettingName = deal | first | second | level

pub spec fn Setup.is_person(self, seat: Seat) -> Bool {
  (seat == :first and @first == :human) or (seat == :second and @second == :human)
}

pub fn Setup.controller(self, seat: Seat) -> Controller {
  match seat {
    :first => @first
    :second => @second
  }
}

// The game before its first move, and the numbers that will break the computer's ties.
pub fn Setup.opening(self) -> (Game, random.Rng) {
  var rng = random.new(@deal)
  game = Game.deal(edit rng)
  (game, rng)
}

// A setting as a file spells it, such as "level hard".
pub fn Setup.spell(self, setting: SettingName) -> Text {
  match setting {
    :deal => "deal {@deal}"
    :first => "first {@first.name}"
    :second => "second {@second.name}"
    :level => "level {@level.name}"
  }
}
