// Draws the pagoda. The central pillar stays where it is, and the floors slide around it.
import ./floors { Floor, Leans, Side }

const pillar_column = 14
const caption_column = 30

fn offset(lean: Side?) -> Int {
  match lean {
    some(:left) => -2
    some(:right) => 2
    none => 0
  }
}

// Returns a floor's roof, and the walls below it.
fn storey(floor: Floor, lean: Side?) -> (Text, Text) {
  reach = 8 - Int(floor)  // From the middle of the floor to a wall.
  shift = offset(lean)
  left_wall = pillar_column + shift - reach
  roof = " ".repeat(left_wall - 2) + `\_/` + "=".repeat(2 * reach - 1) + `\_/`
  rooms = " ".repeat(reach - shift - 1) + ":" + " ".repeat(reach + shift - 1)
  (roof, " ".repeat(left_wall) + "|{rooms}|")
}

// Returns the picture's lines, with a caption beside each floor. With no leans, it stands straight.
pub fn draw(leans: Leans?, caption: fn(Floor) -> Text) -> List<Text> {
  var lines: List<Text> = [" ".repeat(pillar_column) + "+"]
  for _, floor in reverse Floor.all {
    (roof, walls) = storey(floor, leans.map(all => all[Int(floor)]))
    lines.push(roof)
    lines.push(copy (walls.pad_end(caption_column) + caption(floor)).trim_end())
  }

  lines.push("  " + "~".repeat(2 * pillar_column - 3))
  lines
}
