// These make histories that no deal leads to, so that a test can choose its beads or its players.
pub fn starting_from(setup: Setup, game: Game) -> History { History { ..History(setup), game } }

pub fn with_setup(history: History, setup: Setup) -> History { History { ..history, setup } }
