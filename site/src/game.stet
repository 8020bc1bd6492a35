// Which puzzle is open, and what the player has done in each.
import ./almanac { seasons }
import ./design { Design }
import ./homemade
import ./link { BadLink }
import ./plan { Plan }
import ./progress { guest_tab }
import ./puzzle { Puzzle }
import ./saving { save }
import ./tasting { Stars }

// These are apart, so that the solution is played again only when one of them changes.
pub live my_design = saving.progress.design
live my_solution = saving.progress.solution
pub live my_puzzle = homemade.my_puzzle(@my_design, @my_solution)

live last_link = saving.progress.last_link
live guest_puzzle = if @last_link is some(code) { link.try_read(code) } else { none }

// In the masthead's order: the seasons, My cave, and Guest if there is one.
pub live puzzle_ids: List<Text> = seasons.map(it => it.id)
  + [@my_puzzle.id]
  + if @guest_puzzle is some(guest) { [guest.id] } else { [] }

const guest_index = seasons.size + 1

// Who made a puzzle.
pub type Maker = cellar_master | player | friend

pub fn maker_of(index: Int) -> Maker {
  if index < seasons.size { return :cellar_master }
  if index == guest_index { :friend } else { :player }
}

var chosen_index: Int = if saving.progress.last_opened == guest_tab {
  guest_index
} else {
  @puzzle_ids.find(saving.progress.last_opened) else 0
}

// Guest goes away if its link is lost from the save.
pub live puzzle_index: Int = if @chosen_index < @puzzle_ids.size { @chosen_index } else { 0 }

// While this copy of the solution is open, it's shown, played and edited in place of the player's
// own plan. It's never saved.
var practice_copy: Plan? = none

pub live maker = maker_of(@puzzle_index)

pub live puzzle: Puzzle = match @maker {
  :cellar_master => seasons[@puzzle_index]
  :player => @my_puzzle
  :friend => @guest_puzzle else panic("Guest has a tab only while it has a cave")
}

pub live edition = saving.progress.edition_of(@puzzle.id)
live own_plan: Plan = saving.progress.plan_in(@puzzle.id)
pub live plan: Plan = @practice_copy else @own_plan
pub live is_practice = @practice_copy is not none

pub fn best_stars(id: Str) -> Stars { saving.progress.stars_in(id) }

pub fn open_puzzle(index: Int) {
  if index != @puzzle_index { end_practice() }
  @chosen_index = index
  name: Text = if @maker == :friend { guest_tab } else { @puzzle.id }
  save(it => it.last_opened = name)
}

pub fn open_link(code: Str) fails BadLink {
  _ = link.read(code)
  @practice_copy = none
  save(it => it.open_link(code))
  @chosen_index = guest_index
}

pub fn begin_practice() { @practice_copy = @puzzle.solution }

pub fn end_practice() {
  @practice_copy = none

  // Another tab may have saved unheard, and edits to the copy never looked.
  saving.catch_up()
}

// A copy of the old solution is no use after a redesign or another link, whichever tab it was in.
task end_outdated_practice {
  restart on @edition

  @practice_copy = none
}

pub fn set_plan(new_plan: Plan) {
  if @is_practice { @practice_copy = new_plan } else { save_plan(new_plan) }
}

// If another tab has changed this plan unheard, its work is shown and this change is dropped.
fn save_plan(new_plan: Plan) {
  (played_in, shown) = (@edition, @own_plan)
  save(it => it.replace_plan(played_in, shown, new_plan))
}

pub fn award(stars: Stars) {
  (played_in, tasted) = (@edition, @own_plan)
  save(it => it.record_tasting(played_in, tasted, stars))
}

// If another tab has changed the design or solved it unheard, the form may not have warned of what
// would be lost. Then nothing changes, and this returns false.
pub fn redesign(design: Design) -> Bool {
  shown = (@my_design, @my_solution is none)
  save(it => if (it.design, it.solution is none) == shown { it.redesign(design) })
  @my_design == design
}
