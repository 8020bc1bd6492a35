// Which season is open, and what the player has done in each.
import json { Json }
import storage
import ./almanac { seasons }
import ./plan { Plan }
import ./tasting { Stars }

// Seasons are known by their ids.
data Progress {
  last_opened: Text = "",
  plans: Map<Text, Plan> = Map(),
  stars: Map<Text, Stars> = Map(),
}

Progress is Json

live progress = storage.slot("cheese-cave", Progress {})

pub var season_index: Int = seasons.find_where(it => it.id == @progress.value.last_opened) else 0

pub live puzzle = seasons[@season_index]
pub live orders: Plan = @progress.value.plans.get(@puzzle.id) else @puzzle.starter

pub fn best_stars(id: Str) -> Stars { @progress.value.stars.get(id) else 0 }

pub fn open_season(index: Int) {
  @season_index = index
  @progress.change(it => it.last_opened = seasons[index].id)
}

// If another tab has changed this plan unheard, its work is shown and this change is dropped.
pub fn save_plan(new_plan: Plan) {
  (id, shown) = (@puzzle.id, @orders)
  @progress.change(it => if (it.plans.get(id) else shown) == shown { it.plans[id] = new_plan })
}

pub fn award(stars: Stars) {
  id = @puzzle.id
  @progress.change(it => it.stars[id] = max(stars, it.stars.get(id) else 0))
}
