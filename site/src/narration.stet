// Says in words what the cart has just done.
import ./cave { Action, Cave, Outcome, Refusal }
import ./film { Frame }
import ./routine { Routine }

// Wheels are named in alphabetical order as they arrive. There are enough for the 91 wheels of the
// largest design.
const names: List<Text> = (
  "Agathe Basile Colette Didier Elodie Fabien Gigi Hugo Inès Jules Kiki Léon Margot "
    + "Nestor Odile Pascal Quentin Rosalie Serge Thérèse Ulysse Violette Willy Xavier Yvette Zoé "
    + "Armand Blanche César Delphine Émile Flore Gaston Hélène Isidore Jeanne Kilian Louise Marcel "
    + "Ninon Oscar Perrine Quitterie Raoul Suzanne Thibaut Ursule Victor Wanda Xénia Yann Zélie "
    + "Amélie Bruno Céleste Denis Estelle Félix Gisèle Henri Irène Joseph Karine Lucien Manon "
    + "Noël Olympe Pierre Quirin Renée Simon Tatiana Urbain Valérie Walter Xavière Yves Zacharie "
    + "Anatole Berthe Claude Denise Eugène Fanny Gilles Hortense Ivan Josette Kléber Lisette Maurice"
).split(' ')
  .list()
  .map(name => Text(name))

pub fn wheel_name(number: Size) -> Str { names[number % names.size] }

pub fn caption(frame: Frame, routine: Routine) -> Text {
  step = frame.step else return morning_news(frame.cave)
  card = step.line.map(line => routine.lines[line].card.label()) else ""
  match step.event {
    :acted(deed, outcome) => outcome_text(frame.cave, deed, outcome)
    :asked(true) => "{card}? Yes."
    :asked(false) => "{card}? No."
    :skipped => "Skips the Otherwise."
    :parked(is_flat, returned) => {
      reason = if is_flat { "The battery has run flat!" } else { "The routine is over." }
      leaving = returned.map(wheel => ", leaves {wheel_name(wheel)} at the hatch") else ""
      "{reason} The cart rolls home{leaving} and forgets everything."
    }
  }
}

// A long line at the hatch runs out of the picture, so a wheel's place is also given in words.
pub fn whereabouts(scene: Cave, number: Size) -> Text {
  wheel = scene.wheels.get(number) else return "{wheel_name(number)} hasn't arrived yet."
  place: Text = match wheel.place {
    :waiting => "is number {scene.waiting_before(number) + 1} in line at the hatch"
    :shelf(spot) => "is on shelf {spot.label()}"
    :cart => "is on the cart"
    :shipped => "has been shipped"
  }

  "{wheel_name(number)}, age {wheel.record.age}, {place}."
}

fn morning_news(scene: Cave) -> Text {
  var arrivals = List<Text>()
  for number, wheel in scene.wheels {
    if wheel.arrived == scene.day and wheel.place == :waiting {
      arrivals.push("{wheel_name(number)} the {wheel.record.kind.label}")
    }
  }

  if arrivals.is_empty() {
    "Morning. No delivery today."
  } else {
    "Morning. New at the hatch: {arrivals.join(", ")}."
  }
}

fn outcome_text(scene: Cave, deed: Action, outcome: Outcome) -> Text {
  match outcome {
    :moved => "Moves {deed.name}."
    :lifted(wheel) => "Lifts {wheel_name(wheel)}."
    :shelved(wheel) => "Puts {wheel_name(wheel)} on shelf {scene.cart.label()}."
    :shipped(wheel) => "Ships {wheel_name(wheel)} at age {scene.wheels[wheel].record.age}."
    :tended(wheel, :turn) => "Turns {wheel_name(wheel)}."
    :tended(wheel, :wash) => "Washes {wheel_name(wheel)}."
    :refused(:wall) => "Can't go any further {deed.name}."
    :refused(why) => "Can't {deed.name}: {refusal_text(why)}."
  }
}

table refusal_text(why: Refusal) -> Str {
  :wall         => "the wall is in the way"
  :nothing_here => "there's no wheel here"
  :hands_full   => "it's already holding a wheel"
  :hands_empty  => "it's holding nothing"
  :shelf_taken  => "this shelf is taken"
  :no_shelf     => "there's no shelf here"
}
