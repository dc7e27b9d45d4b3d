import ./samples { panel_of }

fn luminances(coordinates: Str) -> List<Text> {
  panel = panel_of(coordinates)
  panel.lights.map(
    light => Fraction { numerator: light[1], denominator: panel.brightness() }.to_fixed(4)
  )
}

test "the primaries have the luminances that the standards give" {
  expect luminances(samples.bt709) == ["0.2126", "0.7152", "0.0722"]
  expect luminances(samples.bt2020) == ["0.2627", "0.6780", "0.0593"]
  expect luminances(samples.cie_xyz) == ["0.0000", "1.0000", "0.0000"]
}

test "a triangle may run clockwise" {
  expect luminances("0.15 0.06  0.30 0.60  0.64 0.33  0.3127 0.3290")
    == ["0.0722", "0.7152", "0.2126"]
}

test "primaries on one line are refused, and those a hair off it aren't" {
  expect panel_of("0.1 0.2  0.2 0.3  0.7 0.8  0.3 0.4") fails :collinear
  expect panel_of("0.64 0.33  0.640 0.330  0.15 0.06  0.3 0.3") fails :collinear
  expect panel_of(
    "0.1 0.1  0.3 0.300000000000000000000002  0.5 0.5  0.3 0.300000000000000000000001"
  ) succeeds
}

test "a white that isn't inside is refused, with the edge" {
  expect panel_of("0.64 0.33  0.30 0.60  0.15 0.06  0.1 0.4") fails :white_outside(0)
  expect panel_of("0.64 0.33  0.30 0.60  0.15 0.06  0.5 0.1") fails :white_outside(1)
  expect panel_of("0.64 0.33  0.30 0.60  0.15 0.06  0.5 0.5") fails :white_outside(2)
  expect panel_of("0.64 0.33  0.30 0.60  0.15 0.06  0.47 0.465") fails :white_on_edge(2)
  expect panel_of("0.64 0.33  0.30 0.60  0.15 0.06  0.64 0.33") fails :white_on_edge(1)
}

test "a white on an edge's line, but past its end, is outside" {
  expect panel_of("0.64 0.33  0.30 0.60  0.15 0.06  0.98 0.06") fails :white_outside(1)
}

test "a white with no brightness is refused" {
  y = each("0", "-0.1")
  expect panel_of("1 0  0 1  0 -1  0.3 {y}") fails :white_has_no_light
}
