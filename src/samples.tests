// Panels for the tests of several modules.
import big { Integer }
import ./conversion { Matrix }
import ./fraction
import ./panel { Measurements, Panel, Point }
import ./vector

// The x and y of red, green, blue and white.
pub const bt709 = "0.64 0.33  0.30 0.60  0.15 0.06  0.3127 0.3290"
pub const bt2020 = "0.708 0.292  0.170 0.797  0.131 0.046  0.3127 0.3290"
pub const dci_p3 = "0.680 0.320  0.265 0.690  0.150 0.060  0.314 0.351"
pub const cie_xyz = "1 0  0 1  0 0  1/3 1/3"

pub fn measurements(coordinates: Str) -> Measurements {
  numbers = coordinates.words().map(word => fraction.parse(word) else panic("not a number"))
  points = numbers.chunks(2).map(pair => Point { x: pair[0], y: pair[1] })
  Measurements { primaries: [points[0], points[1], points[2]], white: points[3] }
}

pub fn panel_of(coordinates: Str) -> Panel { Panel(measurements(coordinates)) }

// A matrix that's small enough to check by brute force, in plain Ints.
pub data SmallMatrix { rows: [[i8; 3]; 3], denominator: Denominator }
pub type Denominator = Int where 1 <= it <= 100

pub fn SmallMatrix.exact(self) -> Matrix {
  rows = [widen(@rows[0]), widen(@rows[1]), widen(@rows[2])]
  Matrix { rows, denominator: Integer.from_int(@denominator) }
}

fn widen(row: [i8; 3]) -> vector.Vector { vector.of([row[0], row[1], row[2]]) }

pub fn matrix_of(source: Str, target: Str) -> Matrix {
  conversion.between(panel_of(source), panel_of(target))
}

pub fn int(number: Integer) -> Int { number.to_int() else panic("it fits in an Int") }

pub fn every_input(input_bits: Size) -> List<[Int; 3]> {
  levels = 1 << input_bits
  List.filled_by(levels.pow(3), at => [at % levels, at / levels % levels, at / levels / levels])
}
