// Makes a season of a design.
import ./cheese { Kind }
import ./design { Design }
import ./season { Season }

pub const my_cave_id = "my-cave"

pub fn my_cave(plot: Design) -> Season {
  Season {
    id: my_cave_id,
    title: plot.title,
    story: "This cave is yours to design. Neglect no wheel to set its par, and then share it.",
    layout: plot.layout,
    days: plot.days,
    deliveries: plot.deliveries,
    resident: plot.parmesan.map(spot => (Kind.parmesan, spot)),
    solution: none,
  }
}
