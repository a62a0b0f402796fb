// Compares the replies with a slow model that tries every place and every set of settings. The
// model sees only a request's and a reply's text, and its pressures are in thousandths of a psi.
import random
import ./asking { Reply, ask, field }
import ./hills { Extra, FewLegs, Hill, Kind, Leg, Model, Pick, Place, Reading, Tip }
import ./hills { highest_rating, name, random_camp_below_ridge, random_hill, random_kit, round_kit }

// Reads a table, and rounds away from the earlier row.
fn look_up(rows: [Reading], gpm: Int) -> Int? {
  if gpm <= rows[0].gpm { return rows[0].psi }
  for at in 1..rows.size {
    (low, high) = (rows[at - 1], rows[at])
    if gpm > high.gpm { continue }
    change = (high.psi - low.psi) * (gpm - low.gpm)
    return low.psi + change.sign() * change.abs().ceil_div(high.gpm - low.gpm)
  }

  none
}

fn Kind.loss(self, gpm: Int, length: Int) -> Int? {
  if gpm == 0 { return 0 }
  per_100_feet = try look_up(@friction, gpm)
  (per_100_feet * length).ceil_div(100)
}

fn Model.reserve(self, gpm: Int, added: Int) -> Int {
  most = look_up(@capacity, gpm) else return -1
  most - added
}

// A point or a pump partway along a leg, with the hose that reaches it from the node `from`.
data Node {
  name: Text,
  from: Int = 0,
  leg: Leg? = none,
  length: Int = 0,
  gpm: Int,
  loss: Int? = 0,   // none if the flow is past the hose's table
  low: Int = 0,     // what its height costs, rounded down
  high: Int = 0,    // and rounded up
  weight: Int = 0,  // of the water above the hose
  tip: Tip? = none,
  extra: Extra? = none,
}

// A hill with its legs cut at each pump. Every node comes after the one that feeds it.
data Lay { hill: Hill, nodes: List<Node> }

fn Hill.lay(self) -> Lay {
  var nodes: List<Node> = [Node { name: "pump", gpm: @gpm(0), extra: @extra_at(:at(0)) }]
  for index, leg in @legs {
    (point, start) = (index + 1, @start(index + 1))
    var stops = @extras_along(point).map(((distance, extra)) => {
      (distance, Node { name: extra.name, gpm: @gpm(point), extra })
    })

    end = Node { name: name(point), gpm: @gpm(point), tip: @open_tip(point) }
    stops.push((leg.length, Node { ..end, extra: @extra_at(:at(point)) }))
    var from = nodes.find_where(node => node.name == name(start)) else panic("no such point")
    var covered = 0
    for (distance, stop) in stops {
      cost = 434 * (@height(start) * leg.length + leg.rise * distance)
      length = distance - covered
      loss = @kit.kinds[leg.kind].loss(stop.gpm, length)
      (low, high) = (cost.floor_div(leg.length), cost.ceil_div(leg.length))
      nodes.push(Node { ..stop, from, leg, length, loss, low, high })
      from = nodes.size - 1
      covered = distance
    }
  }

  for at in 1..nodes.size {
    nodes[at].weight = highest_water(nodes, at) - min(nodes[at].low, nodes[nodes[at].from].low)
  }

  Lay { hill: self, nodes }
}

// The highest water that can reach the hose to a node. Water runs back down any hose until it
// meets a pump, and can go forward from wherever it gets to.
fn highest_water(nodes: [Node], at: Int) -> Int {
  var highest = nodes[at].high
  for source, node in nodes {
    var lowest = source
    while lowest > 0 and nodes[nodes[lowest].from].extra is none { lowest = nodes[lowest].from }

    // It's now in the hose to `lowest`, and so in each of the others that start where that does.
    if lowest == 0 or is_fed_from(nodes, at, nodes[lowest].from) {
      highest = max(highest, node.high)
    }
  }

  highest
}

fn is_fed_from(nodes: [Node], at: Int, start: Int) -> Bool {
  at > 0 and (nodes[at].from == start or is_fed_from(nodes, nodes[at].from, start))
}

// The share for a pump beside the first, as the ticket words it.
fn Hill.share(self) -> Int {
  twin = @extra_at(:beside) else return 0
  var best = 0, most = -1
  for share in 0..=@gpm(0) {
    var psi = Int.max_value()
    for (model, gpm) in [(@pump, @gpm(0) - share), (twin.model, share)] {
      if gpm > 0 { psi = min(psi, @kit.models[model].reserve(gpm, 0)) }
    }

    if psi > most {
      best = share
      most = psi
    }
  }

  best
}

// `settings` has one for each node, which is 0 unless a pump in the line is there.
data Setup { share: Int, first: Int, settings: List<Int> }

// The water at some spot: its pressure while it flows and once it stands, and the least that any
// pump or hose had to spare on its way there. `peak` is that of the latest hose.
data Water { flowing: Int, standing: Int, margin: Int, peak: Int = 0 }

fn Lay.source(self, share: Int, first: Int) -> Water {
  models = @hill.kit.models
  (psi, rest) = (first * 1000, @nodes[0].gpm - share)
  var margin = models[@hill.pump].reserve(rest, if rest == 0 { 0 } else { psi })
  if @hill.extra_at(:beside) is some(twin) {
    margin = min(margin, models[twin.model].reserve(share, if share == 0 { 0 } else { psi }))
  }

  Water { flowing: psi, standing: psi, margin }
}

// Runs along the hose to a node.
fn Lay.run(self, node: Node, take water: Water) -> Water {
  leg = node.leg else return water
  loss = node.loss else return Water { ..water, margin: -1 }

  // Flowing water is credited with too little of the height, and standing water with too much.
  gain = -434 * leg.rise * node.length
  water.peak = max(node.weight, water.standing + max(gain.ceil_div(leg.length), 0))
  water.flowing += gain.floor_div(leg.length) - loss
  water.standing += gain.ceil_div(leg.length)
  water.margin = min(water.margin, @hill.kit.kinds[leg.kind].rating - water.peak)
  if node.gpm > 0 and water.flowing < (node.tip?.needs else 0) { water.margin = -1 }
  water
}

fn Node.added(self, water: Water, setting: Int) -> Int {
  if @gpm == 0 { 0 } else { max(0, setting * 1000 - water.flowing) }
}

// Goes through any pump at a node.
fn Lay.boost(self, node: Node, take water: Water, setting: Int) -> Water {
  extra = node.extra else return water
  model = @hill.kit.models[extra.model]
  water.margin = min(water.margin, model.reserve(node.gpm, node.added(water, setting)))
  if node.gpm == 0 { return water }
  if setting > 0 and water.flowing < model.intake { water.margin = -1 }
  water.flowing = max(water.flowing, setting * 1000)
  water.standing = max(water.standing, setting * 1000)
  water
}

// The water as it reaches each node, and the least that any pump or hose has to spare. That's in
// whole psi, and is negative if the setup isn't safe.
data Trial { gauges: List<Water>, margin: Int }

fn Lay.trial(self, setup: Setup) -> Trial {
  var gauges = List<Water>(), leaving = List<Water>()
  for at, node in @nodes {
    gauges.push(
      @run(node, if at == 0 { @source(setup.share, setup.first) } else { leaving[node.from] })
    )
    leaving.push(@boost(node, gauges[at], setup.settings[at]))
  }

  Trial { gauges, margin: down(leaving.map(water => water.margin).min() else panic("no nodes")) }
}

// Tries every setting from the node `at` on, lowest first. It gives up on a setup once its margin
// is no better than the best's.
data Search { setup: Setup, leaving: List<Water>, best: Setup? = none, widest: Int }

fn Search.go_on(edit self, lay: Lay, at: Int, margin: Int) {
  if down(margin) <= @widest { return }
  if at == lay.nodes.size {
    @best = @setup
    @widest = down(margin)
    return
  }

  node = lay.nodes[at]
  water = lay.run(
    node,
    if at == 0 { lay.source(@setup.share, @setup.first) } else { @leaving[node.from] },
  )
  if water.margin < 0 { return }
  for setting in 0..=(if node.extra is none or node.gpm == 0 { 0 } else { highest_rating }) {
    if 0 < setting * 1000 <= water.flowing { continue }  // It would add nothing, just as at 0.
    @setup.settings[at] = setting
    @leaving[at] = lay.boost(node, water, setting)
    @go_on(lay, at + 1, min(margin, @leaving[at].margin))
  }
}

// The lowest setup with the widest margin, and that margin, if it's more than `to_beat`.
fn Hill.best_setup(self, to_beat: Int = -1) -> (Setup, Int)? {
  lay = @lay()
  var search = Search {
    setup: Setup { share: 0, first: 0, settings: lay.nodes.map(_ => 0) },
    leaving: lay.nodes.map(_ => lay.source(0, 0)),
    widest: to_beat,
  }

  // The ticket's share is tried first, so that another shows up only if it would do better.
  var shares: List<Int> = [@share()]
  if @extra_at(:beside) is not none { shares += List.filled_by(@gpm(0) + 1, share => share) }
  for share in shares {
    for first in 0..=highest_rating {
      search.setup.share = share
      search.setup.first = first
      search.go_on(lay, 0, lay.source(share, first).margin)
    }
  }

  (try search.best, search.widest)
}

// How far a point is from the last pump or the start of its line, which is 0 unless the line runs
// on through it.
fn Hill.along_line(self, point: Int) -> Int {
  if point == 0 or @extra_at(:at(point)) is not none { return 0 }
  arriving = @legs[point - 1]
  var kinds = List<Int>()
  for index, leg in @legs {
    if @start(index + 1) != point { continue }
    if @extra_at(:along(index + 1, 0)) is not none { return 0 }
    kinds.push(leg.kind)
  }

  if kinds == [arriving.kind] { @along_leg(point, arriving.length) } else { 0 }
}

// The same for a spot on the leg that ends at a point.
fn Hill.along_leg(self, point: Int, distance: Int) -> Int {
  pumps = @extras_along(point)
  if pumps.last_where(pair => pair.0 <= distance) is some(pair) { return distance - pair.0 }
  @along_line(@start(point)) + distance
}

// Every free place for the spare, in the order that settles a tie.
fn Hill.places(self) -> List<Place> {
  if @extras.size == 8 { return [] }
  var places: List<Place> = [:beside, :at(0)]
  for index, leg in @legs {
    point = index + 1
    section = @kit.kinds[leg.kind].section
    for distance in 0..leg.length {
      if @along_leg(point, distance) % section == 0 { places.push(:along(point, distance)) }
    }

    if not @is_end(point) and @along_line(point) % section == 0 { places.push(:at(point)) }
  }

  places.filter(place => @extra_at(place) is none)
}

// The first place with the widest margin, and its setup.
fn Hill.best_place(self) -> (Place, Setup)? {
  var best: (Place, Setup)? = none, widest = -1
  for place in @places() {
    (setup, margin) = @with_spare(place).best_setup(widest) else continue
    best = (place, setup)
    widest = margin
  }

  best
}

fn up(psi: Int) -> Int { psi.ceil_div(1000) }

fn down(psi: Int) -> Int { psi.floor_div(1000) }

// What a pump is asked to do.
data Task { model: Pick, setting: Int, gpm: Int, added: Int }

fn Lay.first_task(self, setup: Setup) -> Task {
  gpm = @nodes[0].gpm - setup.share
  setting = if gpm == 0 { 0 } else { setup.first }
  Task { model: @hill.pump, setting, gpm, added: setting * 1000 }
}

fn Lay.task(self, extra: Extra, setup: Setup, gauges: [Water]) -> Task {
  model = extra.model
  at = @nodes.find_where(node => node.extra == extra) else {
    setting = if setup.share == 0 { 0 } else { setup.first }
    return Task { model, setting, gpm: setup.share, added: setting * 1000 }
  }

  (node, setting) = (@nodes[at], setup.settings[at])
  Task { model, setting, gpm: node.gpm, added: node.added(gauges[at], setting) }
}

fn Hill.duty(self, task: Task) -> Text {
  reserve = @kit.models[task.model].reserve(task.gpm, task.added)
  figures = "p{task.model} set={task.setting} gpm={task.gpm} reserve={down(reserve)}"
  if task.setting % (@gauge else 1) == 0 { figures } else { "{figures} do-not-round" }
}

// The verdict, and the lines about the pumps.
fn Lay.opening_lines(self, setup: Setup, gauges: [Water]) -> List<Text> {
  var lines: List<Text> = ["APPROVED 1", "pump {@hill.duty(@first_task(setup))}"]
  for extra in @hill.extras {
    duty = @hill.duty(@task(extra, setup, gauges))
    if extra.name != "pump2" {
      lines.push("placed {extra.name} {duty}")
      continue
    }

    var place = @hill.place_words(extra.place)
    if extra.place is :along(end, distance) {
      height = @hill.height(@hill.start(end)) + @hill.legs[end - 1].rise_over(distance)
      place.add(" height={height}")
    }

    lines[0] = "SECOND-PUMP 1"
    lines += ["pump2 {duty}", "place {place}"]
  }

  lines
}

fn Lay.ends(self, node: Node) -> Text { "{@nodes[node.from].name} {node.name}" }

// The whole reply for a safe setup.
fn Lay.instructions(self, setup: Setup) -> List<Text> {
  gauges = @trial(setup).gauges
  var hoses = List<Text>(), nozzles = List<Text>(), surpluses = List<(Int, Int)>()
  for at in 1..@nodes.size {
    (node, water) = (@nodes[at], gauges[at])
    loss = node.loss else panic("a safe setup is within the tables")
    hoses.push("hose {@ends(node)} gpm={node.gpm} friction={up(loss)} peak={up(water.peak)}")
    tip = node.tip else continue
    surplus = water.flowing - tip.needs
    nozzles.push("nozzle {node.name} gpm={tip.gpm} psi={down(water.flowing)} gate={down(surplus)}")
    surpluses.push((surplus, at))
  }

  weakest = @nodes[surpluses.sorted()[0].1].name
  @opening_lines(setup, gauges) + ["weakest {weakest}"] + hoses + nozzles
}

// What has to reach a node for the nozzle or the ridge there, and for all that it feeds. A pump
// needs that much to stop, or its intake pressure to run, and gets the lesser.
fn Lay.need_at(self, at: Int) -> Int {
  node = @nodes[at]
  need = max(node.tip?.needs else 0, @need_from(at))
  if node.extra is some(extra) { min(need, @hill.kit.models[extra.model].intake) } else { need }
}

// What has to leave a node, for the same.
fn Lay.need_from(self, start: Int) -> Int {
  var most = 0
  for at, node in @nodes {
    if at == 0 or node.from != start or node.gpm == 0 { continue }
    change = @run(node, Water { flowing: 0, standing: 0, margin: 0 }).flowing
    most = max(most, @need_at(at) - change)
  }

  most
}

// Each pump at the lowest setting that serves what it feeds directly. It's worked out as the hand
// method does, by adding up what each point needs.
fn Lay.least_setup(self) -> Setup {
  var setup = Setup { share: @hill.share(), first: up(@need_at(0)), settings: @nodes.map(_ => 0) }
  for at, node in @nodes {
    if node.extra is none or node.gpm == 0 { continue }
    need = @need_from(at)
    if @trial(setup).gauges[at].flowing < need { setup.settings[at] = up(need) }
  }

  setup
}

fn Hill.complaint(self, task: Task, ending: Str) -> List<Text> {
  pump = "p{task.model} gpm={task.gpm}"
  most =
    look_up(@kit.models[task.model].capacity, task.gpm) else return ["pump-flow {pump}{ending}"]
  if task.added <= most { return [] }
  ["pump-short {pump} needs={up(task.added)} gives={down(most)}{ending}"]
}

// The whole reply for a hill that's refused.
fn Lay.refusal(self) -> List<Text> {
  var lines: List<Text> = ["REFUSED 1"]
  if @nodes.first_where(node => node.loss is none) is some(node) {
    return lines + ["hose-flow {@ends(node)} gpm={node.gpm}"]
  }

  setup = @least_setup()
  gauges = @trial(setup).gauges
  lines += @hill.complaint(@first_task(setup), "")
  for extra in @hill.extras {
    lines += @hill.complaint(@task(extra, setup, gauges), " name={extra.name}")
  }

  for at, node in @nodes {
    leg = node.leg else continue
    (peak, rating) = (gauges[at].peak, @hill.kit.kinds[leg.kind].rating)
    if peak > rating {
      lines.push("hose-bursts {@ends(node)} peak={up(peak)} rated={down(rating)}")
    }
  }

  lines
}

fn Reply.setup(self, lay: Lay) -> Setup {
  settings = lay.nodes.map(node => {
    if node.extra is some(extra) { field(@line_of(extra), "set") } else { 0 }
  })

  Setup { share: lay.hill.share(), first: @setting_at_water(lay.hill), settings }
}

// Going only by the reported figures, what enters each point leaves it.
fn Reply.is_balanced(self, hill: Hill) -> Bool {
  var net = Map<Text, Int>()
  if hill.extra_at(:beside) is some(twin) { net["pump"] = field(@line_of(twin), "gpm") }
  for line in @lines {
    match line.words().list() {
      ["pump", ..] => net.get_or_insert("pump", 0) += field(line, "gpm")
      ["hose", from, to, ..] => {
        net.get_or_insert(from, 0) -= field(line, "gpm")
        net.get_or_insert(to, 0) += field(line, "gpm")
      }
      ["nozzle", point, ..] => net.get_or_insert(point, 0) -= field(line, "gpm")
      else => {}
    }
  }

  net.all((_, gpm) => gpm == 0)
}

// Checks every figure in a reply. Returns its setup, unless it refuses.
fn check_figures(hill: Hill, reply: Reply) -> Setup? {
  // Something has to be in the way, unless the reply approves. It may approve all the same, if one
  // pump can be turned up to help another.
  refusal = hill.lay().refusal()
  is_approved = reply.lines[0] == "APPROVED 1"
  expect (refusal.size == 1) == is_approved or (is_approved and hill.extras.size > 0)
  if reply.lines[0] == "REFUSED 1" {
    expect reply.lines == refusal
    return none
  }

  lay = reply.carried_out(hill).lay()
  setup = reply.setup(lay)
  margin = lay.trial(setup).margin
  expect margin >= 0 and reply.is_balanced(lay.hill)
  expect reply.lines == lay.instructions(setup)

  // No pump could be turned down, or stopped, without losing some margin.
  expect setup.first == 0 or lay.trial(Setup { ..setup, first: setup.first - 1 }).margin < margin
  for at, setting in setup.settings {
    if setting == 0 { continue }
    for lower in [0, setting - 1] {
      var other = copy setup
      other.settings[at] = lower
      expect lay.trial(other).margin < margin
    }
  }

  setup
}

// Checks the figures, and that no other setup would be better. Returns the kind of reply: its
// second pump's place, or its last obstacle.
fn compare_with_model(hill: Hill) -> Text {
  reply = ask(hill)
  setup = check_figures(hill, reply)
  if hill.best_setup() is some((best, _)) {
    expect reply.lines[0] == "APPROVED 1" and setup == best
    return "approved"
  }

  (place, best) = hill.best_place() else {
    expect reply.lines[0] == "REFUSED 1"
    return reply.lines[reply.lines.size - 1].cut(' ').0
  }

  expect reply.place() == place and setup == best
  reply.line("place").words().list()[1]
}

test "the reply agrees with the model" (pump: Pick, spare: Pick, legs: FewLegs, seed: u32) {
  var rng = random.new(seed)
  for kit in [round_kit(), random_kit(edit rng)] {
    _ = compare_with_model(Hill { kit, pump, spare, legs: legs.map(leg => leg.leg()) })
  }
}

const every_kind_of_reply: List<Text> = [
  "approved", "at", "beside", "between", "hose-bursts", "hose-flow", "pump-flow", "pump-short",
]

test "the model agrees on hills with round tables, which get every kind of reply" {
  set_time_limit(120s)
  var rng = random.new(1), kinds = Map<Text, Int>()
  for _ in 0..1000 {
    kinds.increment(compare_with_model(random_hill(edit rng, round_kit())))
  }

  expect kinds.keys().sorted() == every_kind_of_reply
}

test "the model agrees on hills with uneven tables, which get every kind of reply" {
  set_time_limit(120s)
  var rng = random.new(2), kinds = Map<Text, Int>()
  for _ in 0..1000 {
    kit = random_kit(edit rng)
    kinds.increment(compare_with_model(random_hill(edit rng, kit)))
  }

  expect kinds.keys().sorted() == every_kind_of_reply
}

test "the model agrees on hills where a second pump's valve may be all that's needed" {
  set_time_limit(120s)
  var rng = random.new(6), valves = 0
  for index in 0..1000 {
    kit = if index % 2 == 0 { round_kit() } else { random_kit(edit rng) }
    hill = random_camp_below_ridge(edit rng, kit)
    is_proposed = compare_with_model(hill) is "at" | "between"

    // One pump would do, but for the ridge.
    var level = copy hill
    level.legs[2].rise = 0
    if is_proposed and level.best_setup() is not none { valves += 1 }
  }

  expect valves >= 100
}

test "the model agrees on lines that run on through points, of which many are couplings" {
  set_time_limit(120s)
  var rng = random.new(8), at_couplings = 0
  for _ in 0..500 {
    var hill = random_hill(edit rng, round_kit()).in_half_sections()
    for edit leg in hill.legs { leg.back = 0 }

    // The kinds differ only in name, which still starts the count again.
    hill.kit.kinds[0] = hill.kit.kinds[1]
    if compare_with_model(hill) == "at" and ask(hill).place() is some(:at(point)) {
      if hill.along_line(point) > 0 { at_couplings += 1 }
    }
  }

  expect at_couplings >= 5
}

test "the model agrees on hills with placed pumps, which also get every kind of reply" {
  set_time_limit(120s)
  is_uphill = each(false, true)
  var rng = random.new(12), kinds = Map<Text, Int>()
  for index in 0..1500 {
    kit = if index % 2 == 0 { round_kit() } else { random_kit(edit rng) }
    var hill = random_hill(edit rng, kit)
    if is_uphill { hill = hill.uphill() }
    if index % 3 == 0 { hill = hill.in_half_sections() }
    kinds.increment(compare_with_model(hill.with_pumps(edit rng, 3)))
  }

  expect kinds.keys().sorted() == every_kind_of_reply
}

test "the model agrees where placed pumps' valves hold back a ridge's water" {
  set_time_limit(120s)
  var rng = random.new(13), saved = 0
  for index in 0..500 {
    kit = if index % 2 == 0 { round_kit() } else { random_kit(edit rng) }
    hill = random_camp_below_ridge(edit rng, kit)
    is_approved = compare_with_model(hill.with_pumps(edit rng, 3)) == "approved"
    if is_approved and hill.best_setup() is none { saved += 1 }
  }

  expect saved >= 20
}

test "the model agrees where rounding a second pump's setting up would cost it a psi of reserve" {
  legs: List<Leg> = [
    Leg { back: 0, kind: 0, length: 84, rise: -13, tip: 0, is_open: true },
    Leg { back: 1, kind: 1, length: 99, rise: 16, tip: 0, is_open: true },
    Leg { back: 0, kind: 1, length: 115, rise: 56, tip: 1, is_open: false },
    Leg { back: 1, kind: 1, length: 159, rise: -5, tip: 1, is_open: true },
  ]
  expect compare_with_model(Hill { kit: round_kit(), pump: 1, spare: 0, legs }) == "between"
}

// Such hills have too many setups to try, so this doesn't show that the place is the best.
fn check_large_hills(
  count: Int,
  max_legs: Int,
  feet: Int,
  psi: Int,
  gpm: Int,
  max_placed: Int = 0,
) {
  var rng = random.new(3), verdicts = Map<Text, Int>()
  for _ in 0..count {
    kit = random_kit(edit rng).scaled(feet, psi, gpm)
    var hill = random_hill(edit rng, kit, max_legs, feet)
    if max_placed > 0 { hill = hill.with_pumps(edit rng, max_placed) }
    reply = ask(hill)
    _ = check_figures(hill, reply)
    verdicts.increment(reply.lines[0])
  }

  expect verdicts.keys().sorted() == ["APPROVED 1", "REFUSED 1", "SECOND-PUMP 1"]
}

test "the figures are right on hills of a real size" {
  set_time_limit(120s)
  check_large_hills(300, max_legs: 25, feet: 7, psi: 9, gpm: 7)
}

test "the figures are right on hills with very many branches" {
  set_time_limit(120s)
  check_large_hills(40, max_legs: 150, feet: 3, psi: 9, gpm: 61)
}

test "the figures are right with huge lengths, heights and pressures" {
  set_time_limit(120s)
  check_large_hills(100, max_legs: 5, feet: 125, psi: 131, gpm: 2)
}

test "the figures are right on hills of a real size, with up to eight placed pumps" {
  set_time_limit(120s)
  check_large_hills(600, max_legs: 25, feet: 7, psi: 9, gpm: 7, max_placed: 8)
}

// Every way to round up some of a setup's settings and leave the rest. The last rounds them all.
fn Setup.roundings(self, step: Int) -> List<Setup> {
  var setups: List<Setup> = [self]
  for at, setting in [@first] + @settings {
    var mark = 0
    while mark < setting { mark += step }
    if mark == setting { continue }
    for setup in copy setups {
      var rounded = copy setup
      if at == 0 { rounded.first = mark } else { rounded.settings[at - 1] = mark }
      setups.push(rounded)
    }
  }

  setups
}

// Checks a reply against the one for the same hill with no gauge. Returns how many of its settings
// could be rounded, in a word.
fn compare_rounding(hill: Hill) -> Text {
  step = hill.gauge else panic("the hill has a gauge")
  plain = Hill { ..hill, gauge: none }
  (exact, reply) = (ask(plain), ask(hill))
  setup = check_figures(plain, exact) else {
    expect reply == exact
    return "refused"
  }

  // The reply rounds every pump that any safe choice does.
  lay = exact.carried_out(hill).lay()
  choices = setup.roundings(step)
  var highest = copy setup
  for choice in choices {
    if lay.trial(choice).margin < 0 { continue }
    highest.first = max(highest.first, choice.first)
    for at, setting in choice.settings { highest.settings[at] = max(highest.settings[at], setting) }
  }

  expect lay.trial(highest).margin >= 0 and reply.lines == lay.instructions(highest)
  if highest == choices.last() { "all" } else if highest == setup { "none" } else { "some" }
}

test "with a gauge, every setting that can safely be rounded is, and the figures follow" {
  set_time_limit(120s)
  (feet, psi, widest_step) = each((1, 1, 8), (7, 9, 50))
  var rng = random.new(16), kinds = Map<Text, Int>()
  for index in 0..3000 {
    kit = if index % 2 == 0 { round_kit() } else { random_kit(edit rng) }
    var hill = random_hill(edit rng, kit.scaled(feet, psi, gpm: 1), scale: feet)
    if index % 3 > 0 { hill = hill.uphill().with_pumps(edit rng, 8) }
    kinds.increment(compare_rounding(hill.with_gauge(edit rng, widest_step)))
  }

  expect kinds.keys().sorted() == ["all", "none", "refused", "some"]
  expect kinds.all((_, count) => count >= 20)
}
