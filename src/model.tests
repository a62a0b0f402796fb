// A slow model of the server, which tries every place and every set of settings. It uses none of
// the server's code, and its pressures are in thousandths of a psi. agreement.tests compares the
// two.
import ./hills { Extra, Hill, Kind, Leg, Model, Pick, Place, Reading, Tip, highest_rating, name }

// Reads a table, and rounds away from the earlier row.
fn look_up(rows: [Reading], gpm: Int) -> Int? {
  if gpm <= rows[0].gpm { return rows[0].psi }
  for at in 1..rows.size {
    (low, high) = (rows[at - 1], rows[at])
    if gpm > high.gpm { continue }
    change = (high.psi - low.psi) * (gpm - low.gpm)
    return low.psi + change.sign() * change.abs().ceil_div(high.gpm - low.gpm)
  }

  none
}

fn Kind.loss(self, gpm: Int, length: Int) -> Int? {
  if gpm == 0 { return 0 }
  per_100_feet = try look_up(@friction, gpm)
  (per_100_feet * length).ceil_div(100)
}

fn Model.reserve(self, gpm: Int, added: Int) -> Int {
  most = look_up(@capacity, gpm) else return -1
  most - added
}

// A point or a pump partway along a leg, with the hose that reaches it from the node `from`.
pub data Node {
  name: Text,
  from: Int = 0,
  leg: Leg? = none,
  length: Int = 0,
  gpm: Int,
  loss: Int? = 0,   // none if the flow is past the hose's table
  low: Int = 0,     // what its height costs, rounded down
  high: Int = 0,    // and rounded up
  weight: Int = 0,  // of the water above the hose
  tip: Tip? = none,
  extra: Extra? = none,
}

// A hill with its legs cut at each pump. Every node comes after the one that feeds it.
pub data Lay { hill: Hill, nodes: List<Node> }

pub fn lay_of(hill: Hill) -> Lay {
  var nodes: List<Node> = [Node { name: "pump", gpm: hill.gpm(0), extra: hill.extra_at(:at(0)) }]
  for index, leg in hill.legs {
    (point, start) = (index + 1, hill.start(index + 1))
    var stops = hill.extras_along(point).map(((distance, extra)) => {
      (distance, Node { name: extra.name, gpm: hill.gpm(point), extra })
    })

    end = Node { name: name(point), gpm: hill.gpm(point), tip: hill.open_tip(point) }
    stops.push((leg.length, Node { ..end, extra: hill.extra_at(:at(point)) }))
    var from = nodes.find_where(node => node.name == name(start)) else panic("no such point")
    var covered = 0
    for (distance, stop) in stops {
      cost = 434 * (hill.height(start) * leg.length + leg.rise * distance)
      length = distance - covered
      loss = hill.kit.kinds[leg.kind].loss(stop.gpm, length)
      (low, high) = (cost.floor_div(leg.length), cost.ceil_div(leg.length))
      nodes.push(Node { ..stop, from, leg, length, loss, low, high })
      from = nodes.size - 1
      covered = distance
    }
  }

  for at in 1..nodes.size {
    nodes[at].weight = highest_water(nodes, at) - min(nodes[at].low, nodes[nodes[at].from].low)
  }

  Lay { hill, nodes }
}

// The highest water that can reach the hose to a node. Water runs back down any hose until it
// meets a pump, and can go forward from wherever it gets to.
fn highest_water(nodes: [Node], at: Int) -> Int {
  var highest = nodes[at].high
  for source, node in nodes {
    var lowest = source
    while lowest > 0 and nodes[nodes[lowest].from].extra is none { lowest = nodes[lowest].from }

    // It's now in the hose to `lowest`, and so in each of the others that start where that does.
    if lowest == 0 or is_fed_from(nodes, at, nodes[lowest].from) {
      highest = max(highest, node.high)
    }
  }

  highest
}

fn is_fed_from(nodes: [Node], at: Int, start: Int) -> Bool {
  at > 0 and (nodes[at].from == start or is_fed_from(nodes, nodes[at].from, start))
}

// The share for a pump beside the first: the one that lets those running give the most pressure,
// and of equals the least.
pub fn share_of(hill: Hill) -> Int {
  twin = hill.extra_at(:beside) else return 0
  var best = 0, most = -1
  for share in 0..=hill.gpm(0) {
    var psi = Int.max_value()
    for (model, gpm) in [(hill.pump, hill.gpm(0) - share), (twin.model, share)] {
      if gpm > 0 { psi = min(psi, hill.kit.models[model].reserve(gpm, 0)) }
    }

    if psi > most {
      best = share
      most = psi
    }
  }

  best
}

// `settings` has one for each node, which is 0 unless a pump in the line is there.
pub data Setup { share: Int, at_water: Int, settings: List<Int> }

// The water at some spot: its pressure while it flows and once it stands, and the least that any
// pump or hose had to spare on its way there. `peak` is that of the latest hose.
pub data Water { flowing: Int, standing: Int, margin: Int, peak: Int = 0 }

fn Lay.source(self, share: Int, at_water: Int) -> Water {
  models = @hill.kit.models
  (psi, rest) = (at_water * 1000, @nodes[0].gpm - share)
  var margin = models[@hill.pump].reserve(rest, if rest == 0 { 0 } else { psi })
  if @hill.extra_at(:beside) is some(twin) {
    margin = min(margin, models[twin.model].reserve(share, if share == 0 { 0 } else { psi }))
  }

  Water { flowing: psi, standing: psi, margin }
}

// Runs along the hose to a node.
fn Lay.run(self, node: Node, take water: Water) -> Water {
  leg = node.leg else return water
  loss = node.loss else return Water { ..water, margin: -1 }

  // Flowing water is credited with too little of the height, and standing water with too much.
  gain = -434 * leg.rise * node.length
  water.peak = max(node.weight, water.standing + max(gain.ceil_div(leg.length), 0))
  water.flowing += gain.floor_div(leg.length) - loss
  water.standing += gain.ceil_div(leg.length)
  water.margin = min(water.margin, @hill.kit.kinds[leg.kind].rating - water.peak)
  if node.gpm > 0 and water.flowing < (node.tip?.needs else 0) { water.margin = -1 }
  water
}

fn Node.added(self, water: Water, setting: Int) -> Int {
  if @gpm == 0 { 0 } else { max(0, setting * 1000 - water.flowing) }
}

// Goes through any pump at a node.
fn Lay.boost(self, node: Node, take water: Water, setting: Int) -> Water {
  extra = node.extra else return water
  model = @hill.kit.models[extra.model]
  water.margin = min(water.margin, model.reserve(node.gpm, node.added(water, setting)))
  if node.gpm == 0 { return water }
  if setting > 0 and water.flowing < model.intake { water.margin = -1 }
  water.flowing = max(water.flowing, setting * 1000)
  water.standing = max(water.standing, setting * 1000)
  water
}

// The water as it reaches each node, and the least that any pump or hose has to spare. That's in
// whole psi, and is negative if the setup isn't safe.
pub data Trial { arriving: List<Water>, margin: Int }

pub fn Lay.trial(self, setup: Setup) -> Trial {
  var arriving = List<Water>(), leaving = List<Water>()
  for at, node in @nodes {
    arriving.push(
      @run(node, if at == 0 { @source(setup.share, setup.at_water) } else { leaving[node.from] })
    )
    leaving.push(@boost(node, arriving[at], setup.settings[at]))
  }

  Trial { arriving, margin: down(leaving.map(water => water.margin).min() else panic("no nodes")) }
}

// Tries every setting from the node `at` on, lowest first. It gives up on a setup once its margin
// is no better than the best's.
data Search { setup: Setup, leaving: List<Water>, best: Setup? = none, widest: Int }

fn Search.go_on(edit self, lay: Lay, at: Int, margin: Int) {
  if down(margin) <= @widest { return }
  if at == lay.nodes.size {
    @best = @setup
    @widest = down(margin)
    return
  }

  node = lay.nodes[at]
  water = lay.run(
    node,
    if at == 0 { lay.source(@setup.share, @setup.at_water) } else { @leaving[node.from] },
  )
  if water.margin < 0 { return }
  for setting in 0..=(if node.extra is none or node.gpm == 0 { 0 } else { highest_rating }) {
    if 0 < setting * 1000 <= water.flowing { continue }  // It would add nothing, just as at 0.
    @setup.settings[at] = setting
    @leaving[at] = lay.boost(node, water, setting)
    @go_on(lay, at + 1, min(margin, @leaving[at].margin))
  }
}

// The lowest setup with the widest margin, and that margin, if it's more than `to_beat`.
pub fn best_setup(hill: Hill, to_beat: Int = -1) -> (Setup, Int)? {
  lay = lay_of(hill)
  var search = Search {
    setup: Setup { share: 0, at_water: 0, settings: lay.nodes.map(_ => 0) },
    leaving: lay.nodes.map(_ => lay.source(0, 0)),
    widest: to_beat,
  }

  // The share with the most pressure is tried first, so another shows up only if it does better.
  var shares: List<Int> = [share_of(hill)]
  if hill.extra_at(:beside) is not none {
    shares += List.filled_by(hill.gpm(0) + 1, share => share)
  }

  for share in shares {
    for at_water in 0..=highest_rating {
      search.setup.share = share
      search.setup.at_water = at_water
      search.go_on(lay, 0, lay.source(share, at_water).margin)
    }
  }

  (try search.best, search.widest)
}

// How far a point is from the last pump or the start of its line, which is 0 unless the line runs
// on through it.
pub fn along_line(hill: Hill, point: Int) -> Int {
  if point == 0 or hill.extra_at(:at(point)) is not none { return 0 }
  arriving = hill.legs[point - 1]
  var kinds = List<Int>()
  for index, leg in hill.legs {
    if hill.start(index + 1) != point { continue }
    if hill.extra_at(:along(index + 1, 0)) is not none { return 0 }
    kinds.push(leg.kind)
  }

  if kinds == [arriving.kind] { hill.along_leg(point, arriving.length) } else { 0 }
}

// The same for a spot on the leg that ends at a point.
fn Hill.along_leg(self, point: Int, distance: Int) -> Int {
  pumps = @extras_along(point)
  if pumps.last_where(pair => pair.0 <= distance) is some(pair) { return distance - pair.0 }
  along_line(self, @start(point)) + distance
}

// Every free place for the spare, in the order that settles a tie.
fn Hill.places(self) -> List<Place> {
  if @extras.size == 8 { return [] }
  var places: List<Place> = [:beside, :at(0)]
  for index, leg in @legs {
    point = index + 1
    section = @kit.kinds[leg.kind].section
    for distance in 0..leg.length {
      if @along_leg(point, distance) % section == 0 { places.push(:along(point, distance)) }
    }

    if not @is_end(point) and along_line(self, point) % section == 0 { places.push(:at(point)) }
  }

  places.filter(place => @extra_at(place) is none)
}

// The first place with the widest margin, and its setup.
pub fn best_place(hill: Hill) -> (Place, Setup)? {
  var best: (Place, Setup)? = none, widest = -1
  for place in hill.places() {
    (setup, margin) = best_setup(hill.with_spare(place), widest) else continue
    best = (place, setup)
    widest = margin
  }

  best
}

fn up(psi: Int) -> Int { psi.ceil_div(1000) }

fn down(psi: Int) -> Int { psi.floor_div(1000) }

// What a pump is asked to do.
data Task { model: Pick, setting: Int, gpm: Int, added: Int }

fn Lay.first_task(self, setup: Setup) -> Task {
  gpm = @nodes[0].gpm - setup.share
  setting = if gpm == 0 { 0 } else { setup.at_water }
  Task { model: @hill.pump, setting, gpm, added: setting * 1000 }
}

fn Lay.task(self, extra: Extra, setup: Setup, arriving: [Water]) -> Task {
  model = extra.model
  at = @nodes.find_where(node => node.extra == extra) else {
    setting = if setup.share == 0 { 0 } else { setup.at_water }
    return Task { model, setting, gpm: setup.share, added: setting * 1000 }
  }

  (node, setting) = (@nodes[at], setup.settings[at])
  Task { model, setting, gpm: node.gpm, added: node.added(arriving[at], setting) }
}

fn Hill.duty(self, task: Task) -> Text {
  reserve = @kit.models[task.model].reserve(task.gpm, task.added)
  figures = "p{task.model} set={task.setting} gpm={task.gpm} reserve={down(reserve)}"
  if task.setting % (@gauge else 1) == 0 { figures } else { "{figures} do-not-round" }
}

// The verdict, and the lines about the pumps.
fn Lay.opening_lines(self, setup: Setup, arriving: [Water]) -> List<Text> {
  var lines: List<Text> = ["APPROVED 1", "pump {@hill.duty(@first_task(setup))}"]
  for extra in @hill.extras {
    duty = @hill.duty(@task(extra, setup, arriving))
    if extra.name != "pump2" {
      lines.push("placed {extra.name} {duty}")
      continue
    }

    var place = @hill.place_words(extra.place)
    if extra.place is :along(end, distance) {
      height = @hill.height(@hill.start(end)) + @hill.legs[end - 1].rise_over(distance)
      place.add(" height={height}")
    }

    lines[0] = "SECOND-PUMP 1"
    lines += ["pump2 {duty}", "place {place}"]
  }

  lines
}

fn Lay.ends(self, node: Node) -> Text { "{@nodes[node.from].name} {node.name}" }

// The whole reply for a safe setup.
pub fn Lay.instructions(self, setup: Setup) -> List<Text> {
  arriving = @trial(setup).arriving
  var hoses = List<Text>(), nozzles = List<Text>(), surpluses = List<(Int, Int)>()
  for at in 1..@nodes.size {
    (node, water) = (@nodes[at], arriving[at])
    loss = node.loss else panic("a safe setup is within the tables")
    hoses.push("hose {@ends(node)} gpm={node.gpm} friction={up(loss)} peak={up(water.peak)}")
    tip = node.tip else continue
    surplus = water.flowing - tip.needs
    nozzles.push("nozzle {node.name} gpm={tip.gpm} psi={down(water.flowing)} gate={down(surplus)}")
    surpluses.push((surplus, at))
  }

  weakest = @nodes[surpluses.sorted()[0].1].name
  @opening_lines(setup, arriving) + ["weakest {weakest}"] + hoses + nozzles
}

// What has to reach a node for the nozzle or the ridge there, and for all that it feeds. A pump
// needs that much to stop, or its intake pressure to run, and gets the lesser.
fn Lay.need_at(self, at: Int) -> Int {
  node = @nodes[at]
  need = max(node.tip?.needs else 0, @need_from(at))
  if node.extra is some(extra) { min(need, @hill.kit.models[extra.model].intake) } else { need }
}

// What has to leave a node, for the same.
fn Lay.need_from(self, start: Int) -> Int {
  var most = 0
  for at, node in @nodes {
    if at == 0 or node.from != start or node.gpm == 0 { continue }
    change = @run(node, Water { flowing: 0, standing: 0, margin: 0 }).flowing
    most = max(most, @need_at(at) - change)
  }

  most
}

// Each pump at the lowest setting that serves what it feeds directly. It's worked out as the hand
// method does, by adding up what each point needs.
fn Lay.least_setup(self) -> Setup {
  var setup = Setup {
    share: share_of(@hill),
    at_water: up(@need_at(0)),
    settings: @nodes.map(_ => 0),
  }

  for at, node in @nodes {
    if node.extra is none or node.gpm == 0 { continue }
    need = @need_from(at)
    if @trial(setup).arriving[at].flowing < need { setup.settings[at] = up(need) }
  }

  setup
}

fn Hill.complaint(self, task: Task, ending: Str) -> List<Text> {
  pump = "p{task.model} gpm={task.gpm}"
  most =
    look_up(@kit.models[task.model].capacity, task.gpm) else return ["pump-flow {pump}{ending}"]
  if task.added <= most { return [] }
  ["pump-short {pump} needs={up(task.added)} gives={down(most)}{ending}"]
}

// The whole reply for a hill that's refused.
pub fn Lay.refusal(self) -> List<Text> {
  var lines: List<Text> = ["REFUSED 1"]
  if @nodes.first_where(node => node.loss is none) is some(node) {
    return lines + ["hose-flow {@ends(node)} gpm={node.gpm}"]
  }

  setup = @least_setup()
  arriving = @trial(setup).arriving
  lines += @hill.complaint(@first_task(setup), "")
  for extra in @hill.extras {
    lines += @hill.complaint(@task(extra, setup, arriving), " name={extra.name}")
  }

  for at, node in @nodes {
    leg = node.leg else continue
    (peak, rating) = (arriving[at].peak, @hill.kit.kinds[leg.kind].rating)
    if peak > rating {
      lines.push("hose-bursts {@ends(node)} peak={up(peak)} rated={down(rating)}")
    }
  }

  lines
}
