// Draws the meadow as lines of ASCII.
import ./chain { Chain }
import ./letters { name }
import ./meadow { Meadow, Spot }

table Stroke | level: u8 | falling: u8 | rising: u8 {
  reach      | '-'       | '\\'        | '/'
  tails      | '*'       | '*'         | '*'
  pair       | '#'       | '#'         | '#'
}

// Shows the free spots too, since a seahorse may swim to them.
pub fn of_meadow(meadow: Meadow) -> Text {
  var canvas = Canvas(meadow)
  for row in 0..meadow.scale.rows {
    for column in row % 2..2 * meadow.scale.spots_per_row by 2 {
      canvas.label(Spot { row, column }, " . ")
    }
  }

  for (a, b) in meadow.reach().lines { canvas.line(meadow.spots[a], meadow.spots[b], :reach) }
  for seahorse, spot in meadow.spots { canvas.label(spot, " {name(seahorse)} ") }
  canvas.text()
}

// Shows the chain's links and the lines that it could still follow, and marks any pairs.
pub fn of_chain(meadow: Meadow, chain: Chain, pairs: [(Int, Int)] = []) -> Text {
  var canvas = Canvas(meadow)
  for (a, b) in chain.reach.lines {
    if is_in_play(chain, a) and is_in_play(chain, b) {
      canvas.line(meadow.spots[a], meadow.spots[b], :reach)
    }
  }

  for at in 1..chain.order.size {
    canvas.line(meadow.spots[chain.order[at - 1]], meadow.spots[chain.order[at]], :tails)
  }

  for (a, b) in pairs { canvas.line(meadow.spots[a], meadow.spots[b], :pair) }
  for seahorse, spot in meadow.spots { canvas.label(spot, label_in(chain, seahorse)) }
  canvas.text()
}

fn is_in_play(chain: Chain, seahorse: Int) -> Bool {
  chain.is_free(seahorse) or chain.order.last() == seahorse
}

fn label_in(chain: Chain, seahorse: Int) -> Text {
  letter = name(seahorse)
  if chain.order.last() == seahorse { return "[{letter}]" }
  if chain.is_free(seahorse) { " {letter} " } else { " {letter.lower_ascii()} " }
}

// A row or a column of the meadow is this many characters from the next.
const pitch = 3
const margin = 4

type Canvas { rows: List<List<u8>> }

fn Canvas.new(meadow: Meadow) -> Canvas {
  blank_row = List.filled(margin + 2 * meadow.scale.spots_per_row * pitch, u8(' '))
  Canvas { rows: List.filled(meadow.scale.rows * pitch, blank_row) }
}

// Writes three characters, centered on the spot.
fn Canvas.label(edit self, spot: Spot, label: Str) {
  for at, byte in label.bytes {
    @rows[spot.row * pitch][margin + spot.column * pitch - 1 + at] = byte
  }
}

fn Canvas.line(edit self, from: Spot, to: Spot, stroke: Stroke) {
  down = to.row - from.row
  right = to.column - from.column
  y = from.row * pitch
  x = margin + from.column * pitch
  if down == 0 {
    for step in 2..2 * pitch - 1 { @rows[y][x + step * right.sign()] = stroke.level }
  } else {
    mark = if down == right { stroke.falling } else { stroke.rising }
    for step in 1..pitch { @rows[y + step * down][x + step * right] = mark }
  }
}

// Leaves out the blank space above, below and to the right.
fn Canvas.text(self) -> Text {
  @rows.map(row => row.trim_end().utf8_lossy()).join("\n").trim_chars("\n")
}
