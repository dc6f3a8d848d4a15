// Finds the columns whose product with a row is a spoke that ends on the grid. Around a center with
// a large scale, that can be one column in thousands, so the others are never visited.
import ./center { Offset, Scale }
import ./classes { Class }
import ./tables { Tables }

// Some places in `Streams.columns`, which are next to each other.
pub data Run { start: Size, end: Size }

// A row's products that reach 90° are turned back by a right angle, so its stream starts with
// those, and goes on with the others.
pub data Stream { run: Run, next_run: Run }

// `first_turned` is the first column whose product with this row reaches 90°.
type Row { conjugate: Class, first_turned: Size }

// A row's norm shares no prime with the scale. So a row times a column is in the class t just if
// the norm times the column is in the class of the row's conjugate times t, which can be looked up.
pub type Streams {
  rows: List<Row>,
  classes: List<Class>,              // Each column's class, once it's multiplied by that norm.
  pub readonly columns: List<Size>,  // The columns in order of that class, and then of angle.
}

pub fn Streams.new(tables: Tables, scale: Scale) -> Streams {
  rows = tables.rows.map(row => Row {
    conjugate: Class.of(row, scale).conjugate(scale),
    first_turned: tables.columns.partition_point(column => row.mul(column).x.sign() > 0),
  })

  first = rows.first() else return Streams { rows: [], classes: [], columns: [] }
  norm = first.conjugate.mul(first.conjugate.conjugate(scale), scale)
  classes = tables.columns.map(column => Class.of(column, scale).mul(norm, scale))
  var columns: List<Size> = List.filled_by(classes.size, at => at)
  columns.sort_by(at => (classes[at].x, classes[at].y))
  Streams { rows, classes, columns }
}

pub fn Streams.toward(self, offset: Offset) -> List<Stream> {
  @rows.map(row => {
    straight = row.conjugate.mul(Class.landing(offset), offset.scale)
    turned = straight.mul(Class { x: 0, y: 1 }, offset.scale)
    Stream {
      run: Run { start: @place(turned, row.first_turned), end: @place(turned, @columns.size) },
      next_run: Run { start: @place(straight, 0), end: @place(straight, row.first_turned) },
    }
  })
}

// Where this column would come, if it were in this class.
fn Streams.place(self, class: Class, column: Size) -> Size {
  @columns.partition_point(at => (@classes[at].x, @classes[at].y, at) < (class.x, class.y, column))
}
