// The view upstream, behind the cross section. It never moves, so it has a canvas of its own.
import browser
import ./pen { Area, Pen, blend, fill, fill_fading, line, noise, oval, sky, trace }

pub fn draw_valley(pen: Pen, area: Area, width: F64) {
  trace(pen, [(area.left, area.top), (area.right, area.top), (area.right, 0.0), (area.left, 0.0)])
  fill_fading(pen, area.top, area.top * 0.3, [sky, "#fdf2d0"])
  for size in [46.0, 32.0, 20.0, 19.0] {
    oval(pen, "#fffbe677", width * 0.72, area.top * 0.76, size, size)
  }

  horizon = area.top * 0.36
  draw_ridge(pen, area, width, "#b4cfc4", area.top * 0.55, 1)
  draw_ridge(pen, area, width, "#8fb7a0", area.top * 0.42, 2)
  draw_ridge(pen, area, width, "#7ba370", horizon, 3)
  draw_upstream(pen, width, horizon)
  for tree in 0..46 { draw_tree(pen, area, width, horizon, tree) }
}

// Each ridge dips to `pass`, where the stream comes through.
fn draw_ridge(pen: Pen, area: Area, width: F64, color: Str, pass: F64, seed: Int) {
  skyline = List.filled_by(81, at => {
    x = blend(area.left, area.right, F64(at) / 80.0)
    aside = min((x - width / 2.0).abs() / width, 0.9)
    (x, pass * (1.0 + aside * (0.8 + 0.16 * (x / 46.0 + F64(seed) * 2.0).sin() - 0.12 * F64(seed))))
  })

  trace(pen, skyline + [(area.right, area.bottom), (area.left, area.bottom)])
  fill(pen, color)
}

// Where a shore is. `nearness` is 0 at the horizon and 1 at the cut, and `side` is -1 or 1.
fn shore(width: F64, nearness: F64, side: F64) -> F64 {
  winding = 0.13 * (nearness * 8.0).sin() * (1.0 - nearness)
  width * (0.5 + winding + side * blend(0.012, 0.56, nearness * nearness))
}

fn draw_upstream(pen: Pen, width: F64, horizon: F64) {
  steps = List.filled_by(31, at => F64(at) / 30.0)
  left = steps.map(nearness => (shore(width, nearness, -1.0), horizon * (1.0 - nearness) + 2.0))
  right = steps.map(nearness => (shore(width, nearness, 1.0), horizon * (1.0 - nearness) + 2.0))
  trace(pen, left + right.reversed())
  fill_fading(pen, horizon, 0.0, ["#e9f4e4", "#7cc6bf"])
  for glint in 0..30 {
    nearness = blend(0.35, 0.95, noise(glint, 0))
    x = shore(width, nearness, blend(-0.8, 0.6, noise(glint, 1)))
    y = horizon * (1.0 - nearness) + 2.0
    line(pen, "#ffffff88", 1.0, [(x, y), (x + 20.0 * nearness, y)])
  }
}

// Trees are numbered from the farthest, which are the smallest and palest.
fn draw_tree(pen: Pen, area: Area, width: F64, horizon: F64, tree: Int) {
  nearness = F64(tree) / 80.0
  (side, edge) = if tree % 2 == 0 { (-1.0, area.left) } else { (1.0, area.right) }
  x = blend(shore(width, nearness, side) + side * 45.0, edge, noise(tree, 0))
  y = horizon * (1.0 - nearness)
  size = -horizon * blend(0.1, 0.55, nearness) * blend(0.8, 1.2, noise(tree, 1))
  line(pen, "#55604a", size * 0.16, [(x, y), (x, y - size)])
  for bough in 0..7 {
    color = "hsl({blend(92.0, 148.0, noise(tree, 2))} 28% {blend(50.0, 16.0, nearness) + F64(bough) * 1.5}%)"
    spread = size * (1.0 - F64(bough) / 8.0) * (if bough % 2 == 0 { 0.45 } else { -0.45 })
    oval(pen, color, x + spread, y - size * (0.9 + F64(bough) * 0.17), size * 0.55, size * 0.48)
  }
}
