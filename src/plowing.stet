// How many turns the tractor takes to plow a field.
import ./geometry { Rect }

const plow_width = 3

// Every field is finished with two laps around its edge.
const finishing_turns = 8

// The tractor turns once for each pass, and plows in whichever of three ways takes fewest: all east
// to west, all north to south, or each plot along its own length.
pub fn turns(plots: [Rect]) -> Int {
  claim if plots.size > 0 {
    is_no_dearer_joined(result, plots) and is_exact_if_alone(result, plots)
  }

  wide = plots.filter(plot => plot.width() > plot.height())
  tall = plots.filter(plot => plot.width() <= plot.height())
  lengthwise = meters_plowing_east(wide) + meters_plowing_north(tall)
  proof short_sides_add_up(plots)
  meters = min(min(meters_plowing_east(plots), meters_plowing_north(plots)), lengthwise)
  meters.ceil_div(plow_width) + finishing_turns
}

// A field never takes more turns than its plots would apart.
pub spec fn is_no_dearer_joined(field_turns: Int, plots: [Rect]) -> Bool {
  field_turns <= plots.sum(plot => turns_alone(plot))
}

// A field of one plot takes just `turns_alone`, so the bound above is what its plots really cost.
pub spec fn is_exact_if_alone(field_turns: Int, plots: [Rect]) -> Bool {
  plots.size > 1 or field_turns == plots.sum(plot => turns_alone(plot))
}

// The 3 and the 8, here and in the lemma below, repeat `plow_width` and `finishing_turns` on
// purpose. If they used the constants, a slip in one would change the claim along with the code.
spec fn turns_alone(plot: Rect) -> Int { min(plot.width(), plot.height()).ceil_div(3) + 8 }

// The meters that passes from west to east have to cover, side by side. A pass carries straight on
// where one of these plots meets another.
fn meters_plowing_east(plots: [Rect]) -> Int {
  claim result <= plots.sum(plot => plot.height())
  claim if plots.size <= 1 { result == plots.sum(plot => plot.height()) }

  plots.sum(plot => plot.height() - plots.sum(other => plot.border_to_east(other)))
}

// The same for passes from south to north.
fn meters_plowing_north(plots: [Rect]) -> Int {
  claim result <= plots.sum(plot => plot.width())
  claim if plots.size <= 1 { result == plots.sum(plot => plot.width()) }

  plots.sum(plot => plot.width() - plots.sum(other => plot.border_to_north(other)))
}

// The plots' passes apart would cover all of their short sides.
proof fn short_sides_add_up(plots: [Rect]) {
  claim plots.filter(plot => plot.width() > plot.height()).sum(plot => plot.height())
      + plots.filter(plot => plot.width() <= plot.height()).sum(plot => plot.width())
    <= 3 * (plots.sum(plot => turns_alone(plot)) - 8 * plots.size)

  if plots.size > 0 { short_sides_add_up(plots[..plots.size - 1]) }
}
