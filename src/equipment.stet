// Looks a request's equipment up in the tables, by its exact names.
import ./layout { Elevation, Layout, Placed, Point, Slope, Stretch }
import ./layout { adds_relay, adds_twin, is_split_of }
import ./request { HoseLine, Place, PlacedLine, Request, first_pump_name }
import ./tables { Tables }
import ./units { Length, psi_per_foot }

// The names that the tables lack, in the order of the request.
pub data Unknown { pumps: Set<Text>, hoses: Set<Text>, nozzles: Set<Text> }

spec fn is_listed(tables: Tables, line: HoseLine) -> Bool {
  tables.hoses.has(line.kind)
    and if line.nozzle is some(nozzle) { tables.nozzles.has(nozzle.model) } else { true }
}

// The point is as the line describes it, and has the tables' own figures for its equipment.
spec fn is_as_asked(tables: Tables, asked: Request, line: HoseLine, point: Point) -> Bool {
  feed = point.feed else return false
  point.name == line.to
    and point.relay is none
    and point.elevation.least.units == 434 * line.height
    and point.elevation.most.units == 434 * line.height
    and feed.from == line.from
    and feed.length == line.length
    and feed.offset == 0
    and feed.slope.base == asked.height_of(line.from)
    and feed.slope.run == line.length
    and feed.slope.base + feed.slope.rise == line.height
    and tables.hoses.get(line.kind) == feed.hose.value
    and match line.nozzle {
      some(listed) if listed.is_open =>
        point.open_nozzle is some(nozzle) and tables.nozzles.get(listed.model) == nozzle
      else => point.open_nozzle is none
    }
}

// Couplings are counted on from the stretch before, or from its last pump, if the line runs on.
// Otherwise they're counted from 0.
spec fn is_counted_on(asked: Request, line: HoseLine, start: Point, end: Point) -> Bool {
  feed = end.feed else return false
  if asked.runs_on(line) {
    start.feed is some(arriving)
      and feed.line_before == match asked.last_pump_before(line.from) {
        some(distance) => arriving.length - distance
        none => arriving.line_before + arriving.length
      }
  } else {
    feed.line_before == 0
  }
}

// `after` is `before` with this pump at the request's place, and with nothing else changed.
spec fn is_put_at(before: Layout, after: Layout, place: Place, pump: Placed) -> Bool {
  match place {
    :beside => adds_twin(before, after, pump)
    :at(number) => any at, point in before.points {
      adds_relay(before, after, at, pump) and point.number == number
    }
    :between(number, distance) => any at, point in after.points {
      is_split_of(before, after, at, pump)
        and point.number == number
        and point.feed is some(feed)
        and feed.offset + feed.length == distance
    }
  }
}

// `layout` is `bare` with each of these pumps put in, as the tables' own entry for its model.
spec fn are_put_in(tables: Tables, bare: Layout, layout: Layout, lines: [PlacedLine]) -> Bool {
  line = lines.last() else return layout == bare
  model = tables.pumps.get(line.model) else return false
  any before: Layout {
    are_put_in(tables, bare, before, lines[..lines.size - 1])
      and is_put_at(before, layout, line.place, Placed { name: line.name, model })
  }
}

pub fn equip(tables: Tables, asked: Request) -> Layout {
  claim succeeds
    == (lay_hoses(tables, asked) returns _
      and every line in asked.placed { tables.pumps.has(line.model) })
  claim if fails unknown { unknown == unknown_names(tables, asked) }
  claim if succeeds {
    lay_hoses(tables, asked) returns bare and are_put_in(tables, bare, result, asked.placed)
  }

  var layout = lay_hoses(tables, asked)
  for line in asked.placed {
    model = tables.pumps.get(line.model) else fail unknown_names(tables, asked)
    layout = put_at(layout, line.place, Frozen.of(Placed { name: line.name, model }))
  }

  layout
}

// The pumps that were put in earlier may have split the place's stretch, so this looks for its
// part.
fn put_at(layout: Layout, place: Place, pump: Frozen<Placed>) -> Layout {
  claim is_put_at(layout, result, place, pump.value)

  match place {
    :beside => layout.with_twin(pump)
    :at(number) => {
      at = layout.points.find_last_where(point => point.number == number)
        else panic("a request's places exist")
      layout.with_relay(at, pump)
    }
    :between(number, distance) => {
      for at, point in reverse layout.points {
        if point.number == number and point.feed is some(feed) and feed.offset <= distance {
          return layout.split(at, distance - feed.offset, pump)
        }
      }

      panic("a request's places exist")
    }
  }
}

// The layout without its placed pumps.
fn lay_hoses(tables: Tables, asked: Request) -> Layout {
  claim succeeds
    == (tables.pumps.has(asked.pump)
      and tables.pumps.has(asked.spare)
      and every line in asked.hoses { is_listed(tables, line) })
  claim if fails unknown { unknown == unknown_names(tables, asked) }
  claim if succeeds {
    tables.pumps.get(asked.pump) == result.pump
      and tables.pumps.get(asked.spare) == result.spare
      and result.twin is none
      and result.points.size == asked.hoses.size + 1
      and result.points[0] == Point { name: first_pump_name }
      and every index, line in asked.hoses {
        is_as_asked(tables, asked, line, result.points[index + 1])
          and result.points[index + 1].number == index + 1
          and is_counted_on(asked, line, result.points[line.from], result.points[index + 1])
      }
  }

  pump = tables.pumps.get(asked.pump) else fail unknown_names(tables, asked)
  spare = tables.pumps.get(asked.spare) else fail unknown_names(tables, asked)
  var points: List<Point> = [Point { name: first_pump_name }]
  for line in asked.hoses {
    line_before = match points[line.from].feed {
      some(arriving) if asked.runs_on(line) => match asked.last_pump_before(line.from) {
        some(distance) => arriving.length - distance
        none => arriving.line_before + arriving.length
      }
      else => 0
    }

    end = far_end(tables, asked, line, line_before) else fail unknown_names(tables, asked)
    points.push(Point { ..end, number: points.size })
  }

  Layout(pump, spare, points)
}

fn far_end(tables: Tables, asked: Request, line: HoseLine, line_before: Length) -> Point? {
  claim (result is not none) == is_listed(tables, line)
  claim if result is some(point) {
    is_as_asked(tables, asked, line, point) and point.feed?.line_before == line_before
  }

  hose = try tables.hoses.get(line.kind)
  base = asked.height_of(line.from)
  slope = Slope { base, rise: line.height - base, run: line.length }
  feed = Stretch {
    from: line.from,
    hose: Frozen.of(copy hose),
    line_before,
    length: line.length,
    slope,
  }

  lift = psi_per_foot * line.height
  var point = Point { name: line.to, elevation: Elevation { least: lift, most: lift }, feed }
  if line.nozzle is some(listed) {
    nozzle = try tables.nozzles.get(listed.model)
    if listed.is_open { point.open_nozzle = nozzle }
  }

  point
}

fn unknown_names(tables: Tables, asked: Request) -> Unknown {
  claim every name: Text {
    result.pumps.has(name)
      == (not tables.pumps.has(name)
        and (name == asked.pump
          or name == asked.spare
          or any line in asked.placed { line.model == name }))
  }

  claim every name: Text {
    result.hoses.has(name)
      == (not tables.hoses.has(name) and any line in asked.hoses { line.kind == name })
  }

  claim every name: Text {
    result.nozzles.has(name)
      == (not tables.nozzles.has(name) and any line in asked.hoses { line.nozzle?.model == name })
  }

  var pumps = Set<Text>(), hoses = Set<Text>(), nozzles = Set<Text>()
  if not tables.pumps.has(asked.pump) { pumps.add(asked.pump) }
  if not tables.pumps.has(asked.spare) { pumps.add(asked.spare) }
  for line in asked.placed {
    if not tables.pumps.has(line.model) { pumps.add(line.model) }
  }

  for line in asked.hoses {
    if not tables.hoses.has(line.kind) { hoses.add(line.kind) }
    if line.nozzle is some(nozzle) and not tables.nozzles.has(nozzle.model) {
      nozzles.add(nozzle.model)
    }
  }

  Unknown { pumps, hoses, nozzles }
}
