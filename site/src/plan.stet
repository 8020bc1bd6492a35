// All that the player decides before a season starts. The cart can change none of it.
import json { Json }
import ./cards { Mark }
import ./layout { Layout, Spot }
import ./routine { Routine }

pub data Plan { routine: Routine = Routine {}, chalk: Map<Spot, Mark> = Map() }
pub Plan is Json

// Gives a shelf the next of the marks, or wipes it after the last.
pub fn Plan.rechalk(edit self, shelf: Spot) {
  next = if @chalk.get(shelf) is some(mark) { Int(mark) + 1 } else { 0 }
  if Mark.all.get(next) is some(mark) {
    @chalk[shelf] = mark
  } else {
    _ = @chalk.swap_remove(shelf)
  }
}

pub fn Plan.wipe_chalk_outside(edit self, shape: Layout) {
  @chalk.retain((spot, _) => shape.has_shelf(spot))
}
