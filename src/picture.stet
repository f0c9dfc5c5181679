// Pictures and masks, as grids of cells.

// The length of a side, in pixels. A coordinate or an offset always fits in an i32, as in PNG.
pub type Side = Int where 1 <= it < 1 << 31

// The cells are in reading order, and a cell's position in that order is its index.
pub data Grid<T> { width: Side, height: Side, cells: List<T> } where cells.size == width * height

pub data Color { red: u8, green: u8, blue: u8 }
pub type Picture = Grid<Color>

// A cell is true where the mask is white.
pub type Mask = Grid<Bool>

pub fn grid_of<T>(width: Side, height: Side, cell_at: fn(Int, Int) -> T) -> Grid<T> {
  var cells = List<T>()
  cells.reserve(width * height)
  for y in 0..height {
    for x in 0..width { cells.push(cell_at(x, y)) }
  }

  Grid { width, height, cells }
}

pub fn Grid.contains<T>(self, x: Int, y: Int) -> Bool { 0 <= x < @width and 0 <= y < @height }

pub fn Grid.at<T: Copy>(self, x: Int, y: Int) -> T {
  require @contains(x, y)

  @cells[y * @width + x]
}

pub fn Grid.row<T>(self, y: Int) -> [T] {
  require 0 <= y < @height

  @cells[y * @width..][..@width]
}

// Writes a row with three bytes for each pixel.
pub fn draw_row(picture: Picture, y: Int, edit colors: [u8]) {
  require 0 <= y < picture.height, colors.size == 3 * picture.width

  for x, color in picture.row(y) {
    colors.chunk(x, 3).copy_from([color.red, color.green, color.blue])
  }
}

pub fn gray(level: u8) -> Color { Color { red: level, green: level, blue: level } }

// Returns the mean of the three channels.
pub fn Color.brightness(self) -> u8 { u8((Int(@red) + @green + @blue) / 3) }

// Draws a mask in white on black.
pub fn drawing_of(mask: Mask) -> Picture {
  cells = mask.cells.map(is_painted => gray(if is_painted { 255 } else { 0 }))
  Grid { width: mask.width, height: mask.height, cells }
}
