// A customer's two cables, and what the loss of one tray segment would do to them.
import json { Json }
import ./clearance
import ./hall { Settings }
import ./tile { Tile }
import ./units { Length, Name, PositiveLength }

// The tray segments that a cable lies in, in order.
pub type Route = List<Tile> where 1 <= it.size <= tile.column_count * tile.row_count

// `length` is the stock length that was chosen.
pub data Cable { route: Route, length: PositiveLength, is_installed: Bool = false }

pub table Side | letter: Str {
  a            | "A"
  b            | "B"
}

// Whether the installers may hold a pull sheet for a pair, and whether it still says what the plan
// does.
pub type Sheet = unprinted | current | outdated

// `from` and `to` are where its racks stand. A side has no cable if no route was found for it.
pub data Pair {
  customer: Name,
  from: Tile,
  to: Tile,
  a: Cable? = none,
  b: Cable? = none,
  sheet: Sheet = :unprinted,
  // The installers may be pulling its planned cables, even if its sheet has been flagged since.
  is_held: Bool = false,
  // This is none if it has the hall's gap.
  own_gap: Length? = none,
}

pub Pair is Json {
  version = 2

  fn upgrade(take old: PairV1) -> Pair {
    PairV1 { customer, from, to, a, b, sheet } = take old
    var pair = Pair { customer, from, to, a, b, sheet }
    pair.is_held = sheet is :current and pair.has_planned_cable()
    pair
  }
}

// A pair as it was saved before there were holds.
data PairV1 {
  customer: Name,
  from: Tile,
  to: Tile,
  a: Cable? = none,
  b: Cable? = none,
  sheet: Sheet = :unprinted,
}

pub PairV1 is Json

pub fn Pair.cable(self, side: Side) -> read Cable? {
  claim result == if side is :a { @a } else { @b }

  match side {
    :a => @a
    :b => @b
  }
}

pub fn Pair.set_cable(edit self, side: Side, take cable: Cable?) {
  match side {
    :a => @a = cable
    :b => @b = cable
  }
}

pub fn Pair.is_installed(self, side: Side) -> Bool {
  claim result == is_live(if side is :a { @a } else { @b })

  @cable(side) is some(cable) and cable.is_installed
}

// Whether the router has to leave this side's cable as it is. A held one may be in the tray by now.
pub fn Pair.is_fixed(self, side: Side) -> Bool {
  @cable(side) is some(cable) and (cable.is_installed or @is_held)
}

pub fn Pair.has_planned_cable(self) -> Bool {
  Side.all.any(side => @cable(side) is some(cable) and not cable.is_installed)
}

pub fn Pair.missing_cables(self) -> Size { Side.all.count(side => @cable(side) is none) }

pub fn Pair.runs_through(self, side: Side, segment: Tile) -> Bool {
  @cable(side) is some(cable) and cable.route.has(segment)
}

pub fn Pair.ends_at(self, rack: Tile) -> Bool { @from == rack or @to == rack }

pub fn Pair.gap(self, settings: Settings) -> Length { @own_gap else settings.gap }

// The pair as it stands in the hall today.
pub fn Pair.without_planned_cables(self) -> Pair {
  claim result.keeps_installed(self)
  claim (is_live(@a) or result.a is none) and (is_live(@b) or result.b is none)

  var bare = copy self
  if not @is_installed(:a) { bare.a = none }
  if not @is_installed(:b) { bare.b = none }
  bare
}

// If one of its racks stood at `place`, that end moves, and it gives up its cables.
pub fn Pair.follow_rack(edit self, place: Tile, new_place: Tile) {
  claim @from == if old @from == place { new_place } else { old @from }
  claim @to == if old @to == place { new_place } else { old @to }
  claim @customer == old @customer and @own_gap == old @own_gap
  claim (old self).ends_at(place) or self == old self

  if not @ends_at(place) { return }
  if @from == place { @from = new_place }
  if @to == place { @to = new_place }
  (@a, @b) = (none, none)
}

// Takes a router's proposal, except on a side whose cable is installed or held.
pub fn Pair.adopt(edit self, proposal: Pair) {
  claim self == Pair { ..old self, a: @a, b: @b }
  claim @keeps_installed(old self)
  claim if (old self).is_held { @is_held and @keeps_hold(old self) }
  claim (old self).is_fixed(:a) or @a == proposal.a
  claim (old self).is_fixed(:b) or @b == proposal.b

  for side in [Side.a, Side.b] {
    if not @is_fixed(side) { @set_cable(side, proposal.cable(side)) }
  }
}

// Each cable that was installed still is, between the same racks, with the same route and length.
pub spec fn Pair.keeps_installed(self, before: Pair) -> Bool {
  @from == before.from
    and @to == before.to
    and (not is_live(before.a) or @a == before.a)
    and (not is_live(before.b) or @b == before.b)
}

// Each cable that it had has the same ends, route and length, and it's held until they're all
// pulled.
pub spec fn Pair.keeps_hold(self, before: Pair) -> Bool {
  @from == before.from
    and @to == before.to
    and lies_as(@a, before.a)
    and lies_as(@b, before.b)
    and (@is_held or ((before.a is none or is_live(@a)) and (before.b is none or is_live(@b))))
}

spec fn lies_as(now: Cable?, before: Cable?) -> Bool {
  was = before else return true
  now is some(cable) and cable.route == was.route and cable.length == was.length
}

// The segments that carry both cables.
pub fn Pair.shared_segments(self) -> List<Tile> {
  claim every segment: Tile {
    result.has(segment) == (@runs_through(:a, segment) and @runs_through(:b, segment))
  }

  (some(a), some(b)) = (@a, @b) else return []
  under_a = Set.of(a.route)
  b.route.filter(segment => under_a.has(segment))
}

pub table Status | label: Str {
  protected      | "protected"
  too_close      | "TOO CLOSE"
  exposed        | "EXPOSED"
  one_cable      | "ONE CABLE"
  no_cables      | "NO CABLES"
}

// Whatever calls a pair protected, on the screen or on paper, asks this.
pub fn Pair.status(self, settings: Settings) -> Status {
  claim (result is :protected | :too_close)
    == (@a is some(a) and @b is some(b) and every segment in a.route { not b.route.has(segment) })
  claim if result is :protected | :too_close {
    (result is :protected) == clearance.stays_apart(self, settings, @own_gap else settings.gap)
  }

  match (@a, @b) {
    (some(_), some(_)) if not @shared_segments().is_empty() => :exposed
    (some(_), some(_)) => if clearance.keeps_gap(self, settings) { :protected } else { :too_close }
    (none, none) => :no_cables
    else => :one_cable
  }
}

// What the loss of a segment would do to a pair, with the worst first.
pub type Impact =
  | loses_service
  // Its only installed cable is here. The other will go another way, but is still just planned.
  | loses_service_for_now
  | loses_one_link
  | untouched

pub fn Pair.impact(self, segment: Tile) -> Impact {
  // Service is lost if a cable is cut and none is left, counting all of the plan's cables, or
  // counting only those that are installed.
  claim (result is :loses_service) == is_cut_off(self, segment)
  claim if is_cut_off_today(self, segment) { result is :loses_service | :loses_service_for_now }
  claim if result is :loses_service_for_now { is_cut_off_today(self, segment) }
  claim (result is :untouched) == not (is_cut(@a, segment) or is_cut(@b, segment))

  match (@runs_through(:a, segment), @runs_through(:b, segment)) {
    (false, false) => :untouched
    (true, true) => :loses_service
    (true, false) => impact_of_one_cut(@is_installed(:a), @b)
    (false, true) => impact_of_one_cut(@is_installed(:b), @a)
  }
}

fn impact_of_one_cut(is_cut_cable_installed: Bool, other: Cable?) -> Impact {
  spare = other else return :loses_service
  if is_cut_cable_installed and not spare.is_installed { return :loses_service_for_now }
  :loses_one_link
}

pub spec fn is_cut(cable: Cable?, segment: Tile) -> Bool {
  cable is some(it) and it.route.has(segment)
}

spec fn is_live(cable: Cable?) -> Bool { cable is some(it) and it.is_installed }

pub spec fn is_cut_off(pair: Pair, segment: Tile) -> Bool {
  (pair.a is not none or pair.b is not none)
    and (pair.a is none or is_cut(pair.a, segment))
    and (pair.b is none or is_cut(pair.b, segment))
}

pub spec fn is_cut_off_today(pair: Pair, segment: Tile) -> Bool {
  (is_live(pair.a) or is_live(pair.b))
    and (not is_live(pair.a) or is_cut(pair.a, segment))
    and (not is_live(pair.b) or is_cut(pair.b, segment))
}

// The promise to the customer: no one accident cuts off a pair that's called protected.
pub proof fn protected_pair_survives(pair: Pair, settings: Settings, accident: Tile) {
  require pair.status(settings) is :protected

  claim not is_cut_off(pair, accident)
  claim if is_live(pair.a) and is_live(pair.b) { not is_cut_off_today(pair, accident) }
}
