// Draws the valley as a web page, with each farm's land in its own color.
import markup
import ./fields
import ./game { Game }
import ./geometry { Rect }
import ./leases { Leases }
import ./valley { FarmId, Valley }

const margin = 20

pub fn draw(game: Game) -> Html {
  legend = game.leases.valley.farm_ids().map(legend_entry)
  """
    <!doctype html><meta charset="utf-8"><title>{game.name}</title>
    <body style="font-family: sans-serif">
    <h1>{game.name}</h1>
    <p>{legend}</p>
    <p>Each strip shows its number, its soil and its tenant. A dot is a field's gate.</p>
    {picture(game.leases)}
    </body>
    """
}

fn legend_entry(farm: FarmId) -> Html {
  """
    <svg width="14" height="14"><rect width="14" height="14" fill="{color(farm)}"/></svg>&nbsp;Farm&nbsp;{farm}&emsp;
    """
}

// SVG's y grows downward, so every y below is negated to keep north at the top.
fn picture(leases: Leases) -> Html {
  valley = leases.valley
  var shapes = valley.lanes.map(lane => box(lane, fill: "#8a7a63", stroke: "none"))
  for id, strip in valley.strips {
    tenant = leases.tenants[id]
    shapes.push(box(strip.bounds, fill: color(tenant), stroke: "white"))
    shapes.push(label(strip.bounds, "{id} {strip.soil.name} (F{tenant})", "black"))
  }

  for farm, yard in valley.yards {
    shapes.push(box(yard, fill: "#333333", stroke: "white"))
    shapes.push(label(yard, "Yard {farm}", color(farm)))
  }

  for field in fields.survey(leases) {
    shapes.push(
      "<circle cx='{field.gate.x}' cy='{-field.gate.y}' r='4' fill='{color(field.tenant)}'/>"
    )
  }

  frame = frame_around(valley)
  """
    <svg id="valley" viewBox="{frame.west} {-frame.north} {frame.width()} {frame.height()}"
      width="{frame.width()}" height="{frame.height()}" font-size="11" text-anchor="middle">
    {box(frame, fill: "#f1f0e4", stroke: "none")}{shapes}
    </svg>
    """
}

fn frame_around(valley: Valley) -> Rect {
  var frame = valley.lanes[0]
  for plot in valley.yards + valley.strips.map(strip => strip.bounds) {
    frame = Rect {
      west: min(frame.west, plot.west - margin),
      south: min(frame.south, plot.south - margin),
      east: max(frame.east, plot.east + margin),
      north: max(frame.north, plot.north + margin),
    }
  }

  frame
}

fn box(plot: Rect, fill: Str, stroke: Str) -> Html {
  """
    <rect x="{plot.west}" y="{-plot.north}" width="{plot.width()}" height="{plot.height()}"
      fill="{fill}" stroke="{stroke}"/>
    """
}

// Writes along the plot's length.
fn label(plot: Rect, words: Str, ink: Str) -> Html {
  center = plot.center()
  angle = if plot.height() > plot.width() { -90 } else { 0 }
  """
    <text transform="translate({center.x} {-center.y}) rotate({angle})" y="4" fill="{ink}">{words}</text>
    """
}

// Steps of about the golden angle spread the hues out, but farms 21 apart nearly match. So each
// strip's label names its tenant too.
fn color(farm: FarmId) -> Text { "hsl({(45 + farm * 137) % 360}, 60%, 72%)" }
