// Reads the layout that a handheld sends, with its equipment still known only by name:
//
//     PLAN ID PUMP [SPARE]
//     hose FROM TO KIND LENGTH HEIGHT
//     nozzle POINT MODEL open|shut
//     placed NAME MODEL PLACE
//     gauge STEP
import ./units { Height, Length, Run, Step, max_height, max_step, max_total_length }

const max_packet_size = 8192
const max_id_size = 64
const max_stretches = 200
pub const max_placed = 8
const byte_order_mark = "\u{feff}"

pub const first_pump_name = "pump"
pub const second_pump_name = "pump2"

pub data NozzleLine { model: Text, is_open: Bool }

// One stretch, and what's at its far end. `from` is the number of a point. The pump is point 0,
// and each stretch ends at the next number.
pub data HoseLine {
  from: Size,
  to: Text,
  kind: Text,
  length: Run,
  height: Height,
  nozzle: NozzleLine? = none,
}

// Where a pump stands. `between` is `distance` feet along the stretch that leads to the point `to`.
pub type Place = beside | at(point: Size) | between(to: Size, distance: Length)

// A pump that's already in place, other than the first.
pub data PlacedLine { name: Text, model: Text, place: Place }

pub type Request {
  pub readonly pump: Text,
  pub readonly spare: Text,
  pub readonly hoses: List<HoseLine> = [],
  pub readonly placed: List<PlacedLine> = [],
  pub readonly gauge: Step? = none,
}
  // Each stretch starts at an earlier point, so they form a tree with the pump at its root.
  claim every index, hose in @hoses { hose.from <= index }

  // A reply refers to the points by name, so no name can mean two places.
  claim every index, hose in @hoses {
    hose.to != first_pump_name
      and hose.to != second_pump_name
      and every earlier in 0..index { @hoses[earlier].to != hose.to }
  }

  // The same goes for the placed pumps, and each has a place of its own.
  claim @placed.size <= max_placed and every index, pump in @placed {
    pump.name != first_pump_name
      and pump.name != second_pump_name
      and (every hose in @hoses { hose.to != pump.name })
      and is_among(@hoses, pump.place)
      and every earlier in 0..index {
        @placed[earlier].name != pump.name and @placed[earlier].place != pump.place
      }
  }

spec fn is_among(hoses: [HoseLine], place: Place) -> Bool {
  match place {
    :beside => true
    :at(point) => point <= hoses.size
    :between(to, distance) => 1 <= to <= hoses.size and distance < hoses[to - 1].length
  }
}

pub fn Request.height_of(self, point: Size) -> Height {
  if point == 0 { 0 } else { @hoses[point - 1].height }
}

pub fn Request.name_of(self, point: Size) -> Str {
  if point == 0 { first_pump_name } else { @hoses[point - 1].to }
}

// The line runs on through this stretch's start, with no pump, wye or change of kind there.
pub fn Request.runs_on(self, line: HoseLine) -> Bool {
  line.from > 0
    and @hoses[line.from - 1].kind == line.kind
    and @hoses.count(other => other.from == line.from) == 1
    and not @placed.any(pump => match pump.place {
      :beside => false
      :at(point) => point == line.from
      :between(to, distance) => distance == 0 and @hoses[to - 1].from == line.from
    })
}

// How far the last pump is along the stretch that leads to this point. None if it has no pump.
pub fn Request.last_pump_before(self, point: Size) -> Length? {
  claim if result is some(last) {
    any pump in @placed { pump.place == :between(point, last) }
  }

  claim every pump in @placed {
    if pump.place is :between(to, distance) and to == point {
      result is some(last) and distance <= last
    }
  }

  var last: Length? = none
  for pump in @placed {
    if pump.place is :between(to, distance) and to == point { last = max(distance, last else 0) }
  }

  last
}

// The height partway along a stretch, rounded to a foot toward its start. It's only for telling a
// crew where to go, since it's too coarse for working out pressures.
pub fn Request.height_along(self, line: HoseLine, distance: Length) -> Height {
  require distance < line.length
  spec start = @height_of(line.from)
  claim is_on_slope(result - start, distance, line.height - start, line.length)

  from = @height_of(line.from)
  from + (line.height - from) * distance / line.length
}

// On a slope that gains `rise` over `length`, the ground gains `part` over `distance`, or less than
// a foot more. The same goes for what a downhill slope loses.
spec fn is_on_slope(part: Int, distance: Int, rise: Int, length: Int) -> Bool {
  if rise >= 0 {
    part * length <= rise * distance < (part + 1) * length
  } else {
    (part - 1) * length < rise * distance <= part * length
  }
}

pub data Invalid { reason: Text }

fn Invalid.on_line(self, index: Size) -> Invalid {
  Invalid { reason: "line {index + 1}: {@reason}" }
}

// Returns the id that the reply repeats, or none if the packet isn't a request at all. A missing or
// overlong id is "?".
pub fn reply_id(packet: [u8]) -> Text? {
  content = packet.strip_prefix(byte_order_mark) else packet
  (first_line, _) = content.trim_start().cut('\n')
  if try first_line.words().first() != "PLAN" { return none }
  match first_line.words().get(1) {
    some(id) if id.size <= max_id_size => id.utf8_lossy()
    else => "?"
  }
}

// Each stretch ends in a nozzle or feeds another, but not both, and some nozzle is open.
spec fn is_whole(hoses: [HoseLine]) -> Bool {
  (every index, hose in hoses {
    (hose.nozzle is none) == any next in hoses { next.from == index + 1 }
  }) and any hose in hoses { hose.nozzle is some(nozzle) and nozzle.is_open }
}

spec fn has_pump_at_nozzle(request: Request) -> Bool {
  any pump in request.placed {
    pump.place is :at(point) and request.hoses.get(point - 1)?.nozzle is not none
  }
}

pub fn parse(packet: [u8]) -> Request {
  claim if succeeds { is_whole(result.hoses) and not has_pump_at_nozzle(result) }

  if packet.size > max_packet_size {
    fail Invalid { reason: "the packet is over {max_packet_size} bytes" }
  }

  text = packet.utf8() else fail Invalid { reason: "the packet isn't UTF-8" }
  lines = text.lines()  // This drops a byte order mark.
  header = lines.find_where(line => not line.trim().is_empty())
    else fail Invalid { reason: "the packet is blank" }
  var request = parse_header(lines[header]) catch e { fail e.on_line(header) }
  for index in header + 1..lines.size {
    request.add_line(lines[index]) catch e { fail e.on_line(index) }
  }

  request.check_whole()
  request
}

fn parse_header(line: Str) -> Request {
  (id, pump, spare) = match line.words().list() {
    ["PLAN", word, model] => (word, model, model)
    ["PLAN", word, model, other] => (word, model, other)
    else => fail Invalid { reason: "expected PLAN ID PUMP [SPARE]" }
  }

  if id.size > max_id_size {
    fail Invalid { reason: "the id is over {max_id_size} bytes" }
  }

  Request { pump, spare }
}

fn Request.add_line(edit self, line: Str) {
  match line.words().list() {
    [] => {}
    ["hose", from, to, kind, length, height] => @add_hose(from, to, kind, length, height)
    ["hose", ..] => fail Invalid { reason: "expected hose FROM TO KIND LENGTH HEIGHT" }
    ["nozzle", point, model, "open"] => @add_nozzle(point, NozzleLine { model, is_open: true })
    ["nozzle", point, model, "shut"] => @add_nozzle(point, NozzleLine { model, is_open: false })
    ["nozzle", ..] => fail Invalid { reason: "expected nozzle POINT MODEL open|shut" }
    ["placed", name, model, "beside", "pump"] => @add_placed(name, model, :beside)
    ["placed", name, model, "at", point] => @add_placed(name, model, :at(@point_named(point)))
    ["placed", name, model, "between", from, to, distance] =>
      @add_placed(name, model, @place_between(from, to, distance))
    ["placed", ..] => fail Invalid {
      reason: "expected placed NAME MODEL, and beside pump, at POINT or between FROM TO distance=D",
    }
    ["gauge", step] => @set_gauge(step)
    ["gauge", ..] => fail Invalid { reason: "expected gauge STEP" }
    else => fail Invalid { reason: "expected hose, nozzle, placed or gauge" }
  }
}

fn parse_length(word: Str) -> Run {
  if word.to_int() is some(feet) and 1 <= feet <= max_total_length { return feet }
  fail Invalid { reason: "a length is 1 to {max_total_length} whole feet" }
}

fn parse_height(word: Str) -> Height {
  if word.to_int() is some(feet) and Height.of(feet) is some(height) { return height }
  fail Invalid { reason: "a height is {-max_height} to {max_height} whole feet" }
}

fn parse_step(word: Str) -> Step {
  if word.to_int() is some(psi) and Step.of(psi) is some(step) { return step }
  fail Invalid { reason: "a gauge's step is 1 to {max_step} whole psi" }
}

fn Request.hose_ending_at(self, name: Str) -> Size {
  @hoses.find_where(hose => hose.to == name)
    else fail Invalid { reason: "no earlier hose ends at {name}" }
}

fn Request.point_named(self, name: Str) -> Size {
  if name == first_pump_name { 0 } else { @hose_ending_at(name) + 1 }
}

fn Request.check_unused(self, name: Str) {
  if name == first_pump_name
      or name == second_pump_name
      or @hoses.any(hose => hose.to == name)
      or @placed.any(pump => pump.name == name) {
    fail Invalid { reason: "the name {name} is taken" }
  }
}

fn Request.add_hose(edit self, start: Str, to: Str, kind: Str, length_word: Str, height_word: Str) {
  if @hoses.size >= max_stretches { fail Invalid { reason: "over {max_stretches} stretches" } }
  from = @point_named(start)
  @check_unused(to)
  length = parse_length(length_word)
  height = parse_height(height_word)
  rise = (height - @height_of(from)).abs()
  if rise > length {
    fail Invalid { reason: "{length} feet of hose can't span {rise} feet of height" }
  }

  @hoses.push(HoseLine { from, to, kind, length, height })
}

fn Request.add_nozzle(edit self, point: Str, take nozzle: NozzleLine) {
  index = @hose_ending_at(point)
  if @hoses[index].nozzle is not none { fail Invalid { reason: "{point} already has a nozzle" } }
  @hoses[index].nozzle = nozzle
}

fn Request.place_between(self, from: Str, to: Str, distance_word: Str) -> Place {
  index = @hose_ending_at(to)
  hose = @hoses[index]
  if @name_of(hose.from) != from { fail Invalid { reason: "no hose goes from {from} to {to}" } }
  if distance_word.strip_prefix("distance=")?.to_int() is some(feet) and 0 <= feet < hose.length {
    return :between(index + 1, feet)
  }

  fail Invalid { reason: "expected distance=D, where D is 0 to {hose.length - 1} whole feet" }
}

fn Request.add_placed(edit self, name: Str, model: Str, place: Place) {
  proved require is_among(@hoses, place)

  if @placed.size >= max_placed { fail Invalid { reason: "over {max_placed} placed pumps" } }
  @check_unused(name)
  if @placed.first_where(pump => pump.place == place) is some(other) {
    fail Invalid { reason: "{other.name} is already in that place" }
  }

  @placed.push(PlacedLine { name, model, place })
}

fn Request.set_gauge(edit self, step_word: Str) {
  if @gauge is not none { fail Invalid { reason: "there's already a gauge line" } }
  @gauge = parse_step(step_word)
}

// Checks what no single line shows. A hose that leads nowhere is likelier to have lost its nozzle's
// line than to be capped, and leaving out that flow would approve too low a setting.
fn Request.check_whole(self) {
  claim succeeds
    == (is_whole(@hoses)
      and not has_pump_at_nozzle(self)
      and @hoses.sum(hose => hose.length) <= max_total_length)

  if @hoses.sum(hose => hose.length) > max_total_length {
    fail Invalid { reason: "over {max_total_length} feet of hose" }
  }

  for index, hose in @hoses {
    goes_on = @hoses.any(next => next.from == index + 1)
    has_nozzle = hose.nozzle is not none
    if goes_on and has_nozzle {
      fail Invalid { reason: "a hose leaves the nozzle at {hose.to}" }
    }

    if not goes_on and not has_nozzle { fail Invalid { reason: "{hose.to} has no nozzle" } }
  }

  for pump in @placed {
    if pump.place is :at(point) and point > 0 and @hoses[point - 1].nozzle is not none {
      fail Invalid { reason: "{pump.name} is at the nozzle at {@name_of(point)}" }
    }
  }

  if not @hoses.any(hose => hose.nozzle?.is_open == true) {
    fail Invalid { reason: "no nozzle is open" }
  }
}
