// The room that's being played, the shove that's being aimed, and the latest slide.
import storage
import ./notice
import ./rules/basket { Basket, keeps_pins }
import ./rules/cue { cues_in }
import ./rules/furnishing { Furnishing }
import ./rules/hinting { Hinted }
import ./rules/level { Level }
import ./rules/motion { ticks_per_second }
import ./rules/progress { Progress }
import ./rules/puzzle { Puzzle }
import ./rules/room { Room }
import ./rules/shove { Shove }
import ./rules/slide { Mark, trail_of }
import ./rules/verdict { stars_for, verdict_on }
import ./sound

pub const first_aim = Shove { bearing: 90, strength: 30 }

// A level is a room of the house or the cottage, and a visit is to a friend's room.
pub type Venue = level(Level) | playroom(Room) | visit(Puzzle)
pub type Phase = aiming | sliding | finished

live saved = storage.slot("progress", Progress {})
pub live progress = @saved.value
live furnishing = storage.slot("baskets", Furnishing {}, on.outside_change: follow_other_tab())

pub var venue = Venue.level(@saved.value.last_level)
pub var basket = basket_in(@venue)
pub var phase = Phase.aiming
pub var aim = first_aim
pub var hinted: Hinted? = none

// Whether the latest slide won the last delivery that the cottage lacked.
pub var has_completed_cottage = false

// The latest slide in this room, and the position of the mark that the slipper is on.
pub var marks = List<Mark>()
pub var playhead = 0

// The room as it lay for that slide, whose faded trail doesn't change when a piece does.
pub var slid_in = @basket.room()

pub live level = if @venue is :level(it) { it } else { none }
pub live next_level = if @level is some(it) { Level.all.get(Int(it) + 1) } else { none }
pub live is_building = @venue is :playroom(_)

pub live hint = match @venue {
  :level(it) => it.puzzle().hint
  :playroom(_) => none
  :visit(it) => it.hint
}

pub live has_basket = not @basket.pieces.is_empty()

pub live place = @basket.room()
pub live planned = trail_of(@place, @aim)
pub live forecast = verdict_on(@place, @planned)
pub live now = if @phase == :aiming { @planned[0] } else { @marks[@playhead] }

// As much of the slide as the player has watched, which winding back doesn't undo.
pub live seen: List<Mark> = match @phase {
  :aiming => []
  :sliding => @marks[..=@playhead]
  :finished => @marks
}

pub live outcome = if @phase == :finished { @forecast } else { none }

// The verdict and the stars are worked out from `planned`, so that has to be the slide on show.
tested claim if @phase != :aiming {
  @marks == @planned and @slid_in == @place and 0 <= @playhead < @marks.size
}

// A room's own things, and which pieces it has, never change while it's played.
tested claim @basket.own == basket_in(@venue).own
  and @basket.pieces.map(it => it.kind) == basket_in(@venue).pieces.map(it => it.kind)

fn basket_in(chosen: Venue) -> Basket {
  match chosen {
    :level(it) => @furnishing.value.restore(it, it.puzzle().basket)
    :playroom(it) => Basket(it, [])
    :visit(it) => it.basket
  }
}

pub fn enter(chosen: Venue, shove: Shove = first_aim) {
  notice.take_away()
  start_afresh(chosen, shove)
  if chosen is :level(entered) { @saved.change(it => it.last_level = entered) }
}

// The player is still in the playroom, which has been changed here or in another tab.
pub fn change_playroom(changed: Room, shove: Shove) { start_afresh(:playroom(changed), shove) }

fn start_afresh(chosen: Venue, shove: Shove) {
  take_aim(shove)
  @marks = []
  @hinted = none
  @venue = chosen
  @basket = basket_in(chosen)
}

// Aiming during a slide skips to its end, so that nobody has to sit through a miss.
pub fn take_aim(shove: Shove) {
  finish()
  @aim = shove
  @phase = :aiming
}

// Lays pieces, moves them or puts them back, and leaves every pin as it is.
pub fn move_pieces(changed: Basket) {
  proved require keeps_pins(changed, @basket)

  set_and_save_basket(changed)
}

pub fn toggle_pin(index: Size) { set_and_save_basket(@basket.toggling_pin(index)) }

fn set_and_save_basket(changed: Basket) {
  // Whatever the player does, a piece that's pinned stays as it lies.
  proved require changed.pieces.size == @basket.pieces.size and every i, piece in @basket.pieces {
    not piece.is_pinned or changed.pieces[i].spot == piece.spot
  }

  if changed == @basket { return }
  set_basket(changed)
  if @has_basket and @level is some(played) { @furnishing.change(it => it.record(played, changed)) }
}

fn follow_other_tab() {
  if @level is not none { set_basket(basket_in(@venue)) }
}

// Changing a piece skips a slide as aiming does, and it's judged before that piece moves. A pin
// leaves the room as it is, so it leaves the slide and its verdict alone too.
fn set_basket(changed: Basket) {
  if changed.spots() != @basket.spots() { take_aim(@aim) }
  @basket = changed
}

pub fn nudge(turn: i32, harder: i32) { take_aim(@aim.nudged(turn, harder)) }

// Every press lays the pieces that aren't pinned, and gives the next clue if there's one left.
pub fn take_hint() {
  usual = @hint else return
  answer = usual.around_pins(@basket) else {
    strays = usual.strays_in(@basket).map(kind => "the {kind.label}").join(" and ")
    notice.show("The hint won't work with what's pinned. Unpin {strays} to take it.")
    return
  }

  move_pieces(answer.basket)
  notice.take_away()
  latest = Hinted { hint: answer, presses: (@hinted?.presses else 0) + 1 }
  @hinted = latest
  take_aim(latest.applied_to(@aim))
}

pub fn shove() {
  if @phase == :sliding { return }
  @marks = @planned
  @slid_in = @place
  @has_completed_cottage = false
  @playhead = 0
  @phase = :sliding
  sound.play(:swish)
  play()
}

action play() {
  restart if running

  var last_frame = await Window.next_frame()
  var seconds = 0.0
  while @playhead < @marks.size - 1 {
    frame = await Window.next_frame()

    // A hidden tab gets no frames, so a long gap counts as a short one.
    seconds += min(frame - last_frame, 250.0) / 1000.0
    last_frame = frame
    reached = (seconds * F64(ticks_per_second)).to_int_clamped(@playhead, @marks.size - 1)
    for heard in cues_in(@place, @marks[@playhead..=reached]) { sound.play(heard) }
    @playhead = reached
  }

  arrive()
  sound.play(if @outcome == :delivered { :chime } else { :sigh })
}

fn finish() {
  if @phase != :sliding { return }
  play.stop()
  arrive()
}

fn arrive() {
  @playhead = @marks.size - 1
  @phase = :finished
  played = @level else return
  stars = stars_for(@place, @planned)
  was_complete = @progress.is_complete(:cottage)
  if not stars.is_empty() { @saved.change(it => it.record(played, stars)) }
  @has_completed_cottage = @progress.is_complete(:cottage) and not was_complete
}

pub fn wind_to(tick: Int) {
  if @phase == :finished { @playhead = tick.clamp(0, @marks.size - 1) }
}
