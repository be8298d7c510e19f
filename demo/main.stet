// Reads the water of a lake between a few probes. Positions are in meters, and z is the depth.

import tetrahedra { Mesh, Point, Query }

data Reading { celsius: F64, oxygen_ppb: Int }

// Water with no more than this is short of oxygen, since many fish can't live in it for long.
const scant_oxygen_ppb = 5000.0

fn survey() -> Mesh<Reading> {
  var lake = Mesh<Reading>.new()
  lake.insert_all([
    (Point(0, 20, 0), Reading { celsius: 22.0, oxygen_ppb: 8600 }),
    (Point(30, 0, 0), Reading { celsius: 20.5, oxygen_ppb: 8900 }),
    (Point(30, 40, 0), Reading { celsius: 20.0, oxygen_ppb: 9000 }),
    (Point(60, 20, 0), Reading { celsius: 18.0, oxygen_ppb: 9400 }),
  ])

  Console.print("With only the surface probes: {describe(lake, Query(25, 20, 0))}")
  _ = lake.insert(Point(10, 20, 4), Reading { celsius: 13.0, oxygen_ppb: 7100 })
  _ = lake.insert(Point(50, 20, 3), Reading { celsius: 12.5, oxygen_ppb: 7800 })
  _ = lake.insert(Point(30, 20, 2), Reading { celsius: 18.5, oxygen_ppb: 8500 })
  _ = lake.insert(Point(30, 20, 7), Reading { celsius: 6.0, oxygen_ppb: 3200 })
  lake
}

fn describe(lake: Mesh<Reading>, query: Query) -> Text {
  location = lake.locate(query) catch reason { return "{reason}" }
  celsius = location.blend(lake.values, reading => reading.celsius)
  oxygen = location.blend_exact(lake.values, reading => reading.oxygen_ppb)
  "{celsius.to_fixed(2)} C, with {oxygen.rounded(:half_even)} ppb of oxygen (exactly {oxygen})"
}

fn print_cell(lake: Mesh<Reading>, query: Query) {
  location = lake.locate(query)
  neighbors = lake.neighbors(location.cell)
  for at, index in location.cell.corners {
    across = if neighbors[at] is some(cell) { "the cell {cell.corners}" } else { "the outside" }
    share = "{location.weights[at]}/{location.total}"
    Console.print("  {lake.points[index]} weighs {share}, and is opposite {across}")
  }
}

fn print_section(lake: Mesh<Reading>, y: Int) {
  for depth in 0..=7 {
    var row = ""
    for x in 0..=60 by 5 {
      label = lake
          .blend(Query(x, y, depth), reading => reading.celsius)
          .to_fixed(1) catch :outside_hull {
        "."
      }

      row.add(label.pad_start(5))
    }

    Console.print(row)
  }
}

fn oxygen_ppb(reading: Reading) -> F64 { F64(reading.oxygen_ppb) }

fn print_shortage(lake: Mesh<Reading>) {
  all = lake.measure(-F64.infinity(), F64.infinity(), oxygen_ppb)
  short = lake.measure(-F64.infinity(), scant_oxygen_ppb, oxygen_ppb)
  percent = (100.0 * short.volume / all.volume).to_fixed(1)
  Console.print("Short of oxygen, with {scant_oxygen_ppb} ppb or less:")
  Console.print("  {short.volume.to_fixed(1)} of {all.volume.to_fixed(1)} m3, or {percent}%")
  Console.print("  It has a mean of {(short.total / short.volume).to_fixed(0)} ppb.")

  triangles = lake.outline(-F64.infinity(), scant_oxygen_ppb, oxygen_ppb).triangles
  at_edge = triangles.count(triangle => triangle.beyond == :outside)
  Console.print("  Of its {triangles.size} triangles, {at_edge} are where the survey ends.")
}

fn main() {
  lake = survey()
  Console.print("{lake.points.size} probes make {lake.cells().size} cells.")

  diver = Query(45, 43, 5, denominator: 2)
  Console.print("At (22.5, 21.5, 2.5): {describe(lake, diver)}")
  print_cell(lake, diver)
  Console.print("At (30, 20, 8): {describe(lake, Query(30, 20, 8))}")
  Console.print("Temperatures down the middle:")
  print_section(lake, 20)
  print_shortage(lake)
}
