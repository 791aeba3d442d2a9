// A room with a basket of pieces for the player to lay out, and the spots where they may lie.
import ./layout
import ./motion { is_open_floor }
import ./room { Room, gap }
import ./thing { Kind, Thing }
import ./vector { Vector }

pub const most_pieces = 3

// A balloon's or a bucket's middle stays this far from the mat's, or rooms would be too easy.
pub const mat_clearance = 140.0

pub type Portable = Kind where it is :wool | :nylon | :plus | :minus | :bucket

// Where a piece's middle is.
pub data Spot { x: Int, y: Int, is_turned: Bool = false }

// One of a basket's things. `spot` is none while it's in the basket.
pub data Piece { kind: Portable, spot: Spot? = none, is_pinned: Bool = false }

// What stops a piece from going somewhere.
pub type Obstacle = pin | wall | slipper | mat | solid(Kind)
pub data Refusal { kind: Kind, obstacle: Obstacle }

pub fn Refusal.reason(self) -> Text {
  match @obstacle {
    :pin => "The {@kind.label} is pinned, so unpin it first."
    :wall => "The {@kind.label} has to be inside the walls."
    :slipper => "The {@kind.label} has to be clear of the slipper."
    :mat => "The {@kind.label} has to stay outside the ring round the mat."
    :solid(other) if other == @kind => "The {@kind.label} can't overlap another."
    :solid(other) => "The {@kind.label} can't overlap the {other.label}."
  }
}

pub fn thing_at(kind: Kind, spot: Spot) -> Thing {
  thing = Thing(kind, F64(spot.x), F64(spot.y))
  if spot.is_turned { thing.turned() } else { thing }
}

pub fn Piece.thing(self) -> Thing? { thing_at(@kind, try @spot) }

// Whether a round thing at most touches another.
spec fn clears(round: Thing, other: Thing) -> Bool {
  not other.is_solid() or other.distance_to(round.at) >= round.kind.corner
}

// Whether a piece could lie here if the others were all in the basket.
spec fn suits(own: Room, piece: Thing) -> Bool {
  piece.size.x / 2.0 <= piece.at.x <= 960.0 - piece.size.x / 2.0
    and piece.size.y / 2.0 <= piece.at.y <= 600.0 - piece.size.y / 2.0
    and if piece.is_solid() {
      gap(piece, own.start) > 1.0
        and piece.at.distance_to(own.mat()) >= 140.0
        and clears(piece, own.bed)
        and every thing in own.things { clears(piece, thing) }
    } else {
      true
    }
}

spec fn are_apart(one: Thing, other: Thing) -> Bool {
  not (one.is_solid() and other.is_solid()) or (clears(one, other) and clears(other, one))
}

pub spec fn is_allowed(own: Room, pieces: [Piece], index: Int, spot: Spot) -> Bool {
  require 0 <= index < pieces.size

  thing = thing_at(pieces[index].kind, spot)
  suits(own, thing) and every i, piece in pieces {
    if i != index and piece.spot is some(other) { are_apart(thing, thing_at(piece.kind, other)) }
  }
}

// `own` is the room without its pieces. A room that has no basket has an empty one.
pub type Basket { pub readonly own: Room, pub readonly pieces: List<Piece> }
  claim @pieces.size <= 3
  claim every i, piece in @pieces {
    if piece.spot is some(spot) { is_allowed(@own, @pieces, i, spot) }
  }
  claim every piece in @pieces { not piece.is_pinned or piece.spot is not none }

// Every piece starts in the basket.
pub fn Basket.new(own: Room, kinds: [Portable]) -> Basket {
  require kinds.size <= most_pieces
  claim identical(result.own, own) and result.pieces == kinds.map(kind => Piece { kind })

  Basket { own, pieces: kinds.map(kind => Piece { kind }) }
}

// The room that a slide is made in. The pieces come last and in order, which puts their rugs on
// top.
pub fn Basket.room(self) -> Room {
  claim identical(result, Room { ..@own, things: result.things })
  claim identical(result.things, @own.things + @pieces.filter_map(piece => piece.thing()))

  // However they're laid, no piece traps the slipper, or stands by the mat.
  claim if is_open_floor(@own, @own.start) { is_open_floor(result, result.start) }
  claim every thing in @out() {
    not thing.is_solid() or thing.at.distance_to(@own.mat()) >= 140.0
  }

  Room { ..@own, things: @own.things + @out() }
}

pub fn Basket.out(self) -> List<Thing> { @pieces.filter_map(piece => piece.thing()) }

pub fn Basket.spots(self) -> List<Spot?> { @pieces.map(piece => piece.spot) }
pub fn Basket.pins(self) -> List<Bool> { @pieces.map(piece => piece.is_pinned) }

// The positions in the basket of the pieces that are out.
pub fn Basket.positions_out(self) -> List<Size> {
  List
    .filled_by(@pieces.size, index => Size(index))
    .filter(index => @pieces[index].spot is not none)
}

// A piece on the floor wears a tag, or a pin in its place. `thing` is its position among the things
// of the room that it lies in.
pub data Tag { thing: Size, is_pinned: Bool = false }

pub fn Basket.tags(self) -> List<Tag> {
  out = @pieces.filter(piece => piece.spot is not none)
  List.filled_by(out.size, i => Tag { thing: @own.things.size + i, is_pinned: out[i].is_pinned })
}

// The piece that a press picks up. It's none if what's on top there is pinned, or the room's own.
pub fn Basket.piece_at(self, point: Vector) -> Size? {
  claim if result is some(index) { index < @pieces.size and not @pieces[index].is_pinned }

  some(:thing(index)) = layout.movable_at(@room(), point) else return none
  if index < @own.things.size { return none }
  position = @positions_out()[index - @own.things.size]
  if @pieces[position].is_pinned { none } else { position }
}

fn Basket.obstacle_at(self, index: Size, spot: Spot) -> Obstacle? {
  require index < @pieces.size
  claim (result is none) == is_allowed(@own, @pieces, index, spot)

  piece = thing_at(@pieces[index].kind, spot)
  (at, half) = (piece.at, piece.size / 2.0)
  if not (half.x <= at.x <= room.width - half.x and half.y <= at.y <= room.height - half.y) {
    return :wall
  }

  if not piece.is_solid() { return none }
  if not (gap(piece, @own.start) > 1.0) { return :slipper }
  if not (at.distance_to(@own.mat()) >= mat_clearance) { return :mat }
  if overlaps(piece, @own.bed) { return :solid(:bed) }
  if @own.things.first_where(it => overlaps(piece, it)) is some(it) { return :solid(it.kind) }
  for i, neighbor in @pieces {
    other = neighbor.thing() else continue
    if i != index and other.is_solid() and (overlaps(piece, other) or overlaps(other, piece)) {
      return :solid(other.kind)
    }
  }

  none
}

// Balloons and buckets are round, so their corner is their radius.
fn overlaps(round: Thing, other: Thing) -> Bool {
  other.is_solid() and not (other.distance_to(round.at) >= round.kind.corner)
}

// Whether two baskets differ at most in where their pieces are, and in which are pinned.
pub spec fn is_same_set(one: Basket, other: Basket) -> Bool {
  identical(one.own, other.own)
    and one.pieces.size == other.pieces.size
    and every i, piece in one.pieces { piece.kind == other.pieces[i].kind }
}

// Whether the same pieces are pinned, and none of them has moved, turned or gone back.
pub spec fn keeps_pins(after: Basket, before: Basket) -> Bool {
  is_same_set(after, before) and every i, piece in before.pieces {
    after.pieces[i].is_pinned == piece.is_pinned
      and (not piece.is_pinned or after.pieces[i].spot == piece.spot)
  }
}

// Whether one piece has this spot, and nothing else has changed.
spec fn differs_by(after: Basket, before: Basket, index: Int, spot: Spot?) -> Bool {
  keeps_pins(after, before) and every i, piece in before.pieces {
    after.pieces[i].spot == if i == index { spot } else { piece.spot }
  }
}

pub fn Basket.laying(self, index: Size, spot: Spot) -> Basket {
  require index < @pieces.size
  claim succeeds == (not @pieces[index].is_pinned and is_allowed(@own, @pieces, index, spot))
  claim if succeeds { differs_by(result, self, index, spot) }

  @refuse_if_pinned(index)
  if @obstacle_at(index, spot) is some(obstacle) {
    fail Refusal { kind: @pieces[index].kind, obstacle }
  }

  var pieces = copy @pieces
  pieces[index].spot = spot
  Basket { own: copy @own, pieces }
}

pub fn Basket.putting_back(self, index: Size) -> Basket {
  require index < @pieces.size
  claim fails == @pieces[index].is_pinned
  claim if succeeds { differs_by(result, self, index, none) }

  @refuse_if_pinned(index)
  var pieces = copy @pieces
  pieces[index].spot = none
  Basket { own: copy @own, pieces }
}

fn Basket.refuse_if_pinned(self, index: Size) {
  if @pieces[index].is_pinned { fail Refusal { kind: @pieces[index].kind, obstacle: :pin } }
}

// Pins a piece that's out, or unpins it. One that's in the basket stays as it is.
pub fn Basket.toggling_pin(self, index: Size) -> Basket {
  require index < @pieces.size
  claim is_same_set(result, self) and every i, piece in @pieces {
    is_toggled = i == index and piece.spot is not none
    result.pieces[i].spot == piece.spot
      and (result.pieces[i].is_pinned != piece.is_pinned) == is_toggled
  }

  // A pin makes no difference to a slide.
  claim identical(result.room(), @room())

  var pieces = copy @pieces
  if pieces[index].spot is not none { pieces[index].is_pinned = not pieces[index].is_pinned }
  Basket { own: copy @own, pieces }
}

// The nearest spot to a point that leaves a thing of this size inside the walls.
pub fn spot_near(point: Vector, kind: Kind, is_turned: Bool) -> Spot {
  half = thing_at(kind, Spot { x: 0, y: 0, is_turned }).size / 2.0
  Spot {
    x: whole_between(point.x, half.x, room.width - half.x),
    y: whole_between(point.y, half.y, room.height - half.y),
    is_turned,
  }
}

fn whole_between(value: F64, least: F64, most: F64) -> Int {
  value.clamp(least, most).round().to_int() else panic("a point is a number")
}

// Whether every spot is forbidden in so many columns, counting from the left wall.
spec fn has_no_spot(basket: Basket, index: Int, columns: Int) -> Bool {
  require 0 <= index < basket.pieces.size

  every x in 0..columns {
    every y in 0..=600 {
      not is_allowed(basket.own, basket.pieces, index, Spot { x, y })
    }
  }
}

// Lays a piece where the floor is emptiest, or else on any spot that's allowed.
pub fn Basket.taking_out(self, index: Size) -> Basket? {
  require index < @pieces.size and not @pieces[index].is_pinned
  claim if result is some(after) {
    after.pieces[index].spot is some(spot) and differs_by(after, self, index, spot)
  }

  // It stays in the basket only if there's no spot for it in the whole room.
  claim if result is none { has_no_spot(self, index, 961) }

  place = @room()
  roomiest = room.drop_points()
    .map(point => spot_near(point, @pieces[index].kind, false))
    .filter(spot => @obstacle_at(index, spot) is none)
    .max_by(spot => place.clearance_at(Vector { x: F64(spot.x), y: F64(spot.y) }))

  spot = try (roomiest else @first_allowed(index))
  @laying(index, spot) catch _ { panic("the spot is allowed") }
}

fn Basket.first_allowed(self, index: Size) -> Spot? {
  require index < @pieces.size
  claim if result is none { has_no_spot(self, index, 961) }

  for x in 0..=960 {
    for y in 0..=600 {
      invariant every done in 0..y { not is_allowed(@own, @pieces, index, Spot { x, y: done }) }

      if @obstacle_at(index, Spot { x, y }) is none { return Spot { x, y } }
    }
  }

  none
}
