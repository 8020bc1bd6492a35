// All that the player decides before a season starts. The cart can change none of it.
import json { Json }
import ./cards { Mark }
import ./layout { Spot }
import ./routine { Routine }

pub data Plan { routine: Routine = Routine {}, chalk: Map<Spot, Mark> = Map() }
pub Plan is Json
