// The puzzle that's being played, and the moves that change it.
import ./floor { Spot }
import ./ladder { Scale }
import ./rooms { Room }

pub var room = Room.doorstep
pub var puzzle = Room.doorstep.puzzle()

live fish = @puzzle.fish()
live bird = @puzzle.bird()
pub live scale = Scale(@fish, @bird)

pub var selected = Spot { row: 1, column: 2 }

pub fn select(spot: Spot) { @selected = spot }
