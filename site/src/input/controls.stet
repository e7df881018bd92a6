// Turns keys and a pointer into what the weaver does.
import ../camera { Camera }
import ../crossing { Intent }
import ../ticks
import ../vector { Vector, turn_between }
import ../weaver { Weaver }

// A leap that's asked for just before she lands is kept for this long.
const leap_memory_ticks = 9

// Within this many pixels of her, a pointer doesn't point anywhere.
const dead_zone = 36.0

// She takes up the player's steering over her first strides, wherever the pointer was left.
const warm_up_distance = 220.0

// Keys are named by their place on the keyboard, so W, A, S and D work in any layout.
pub table direction_of(code: Str) -> Vector? {
  "ArrowUp" or "KeyW"    => Vector { y: -1.0 }
  "ArrowDown" or "KeyS"  => Vector { y: 1.0 }
  "ArrowLeft" or "KeyA"  => Vector { x: -1.0 }
  "ArrowRight" or "KeyD" => Vector { x: 1.0 }
  else                   => none
}

// A mouse has no `finger`.
pub data Pointer { point: Vector, finger: Int? = none }

// Which pointer steers her while no key is held. A mouse steers from where it last was on the sky.
type Steerer = nobody | mouse(Vector) | first_finger

pub type Controls {
  keys: Set<Text> = Set(),
  steerer: Steerer = :nobody,
  // Where the mouse was last seen, even if that was over a button or the pause.
  mouse: Vector = Vector {},
  // The fingers on the sky, in the order that they came down.
  fingers: List<Pointer> = [],
  turn: F64 = 0.0,
  leap_ticks: Int = 0,
}

pub fn Controls.new() -> Controls { Controls {} }

fn Controls.pointer(self) -> Pointer? {
  match @steerer {
    :nobody => none
    :mouse(point) => Pointer { point }
    :first_finger => @fingers.first()
  }
}

pub fn Controls.hold_key(edit self, code: Str) {
  @keys.add(code)
  @steerer = :nobody
}

pub fn Controls.release_key(edit self, code: Str) { @keys.swap_remove(code) }
pub fn Controls.leap(edit self) { @leap_ticks = leap_memory_ticks }

// A mouse steers wherever it is, and a click leaps. The first finger steers for as long as it's
// down, and any other leaps as it lands.
pub fn Controls.press(edit self, pointer: Pointer) {
  if pointer.finger is none or not @fingers.is_empty() { @leap() }
  if pointer.finger is not none { @fingers.push(pointer) }
  @follow(pointer)
}

pub fn Controls.follow(edit self, pointer: Pointer) {
  @notice(pointer)
  if pointer.finger is none { @steerer = :mouse(pointer.point) }
  rank = @rank_of(pointer) else return
  @fingers[rank] = pointer
  if rank == 0 { @steerer = :first_finger }
}

pub fn Controls.notice(edit self, pointer: Pointer) {
  if pointer.finger is none { @mouse = pointer.point }
}

pub fn Controls.lift(edit self, pointer: Pointer) {
  // If the first finger lifts, the second takes over, and that's no leap.
  claim if old @fingers.first() is some(first) and first.finger == pointer.finger {
    identical(@pointer(), old @fingers.get(1))
  } else {
    identical(@pointer(), old @pointer())
  }

  claim @leap_ticks == old @leap_ticks

  rank = @rank_of(pointer) else return
  _ = @fingers.remove(rank)
  if rank == 0 { @steerer = :first_finger }
}

fn Controls.rank_of(self, pointer: Pointer) -> Int? {
  @fingers.find_where(down => down.finger == pointer.finger)
}

// A key or a finger that's lifted during a pause may never be reported, so a pause releases them.
// A mouse that's steering keeps her curve, since a break in it could fool the birds.
pub fn Controls.pause(edit self) {
  claim @keys.is_empty() and @fingers.is_empty() and @leap_ticks == 0
  claim if old @is_mouse_steering() { @is_mouse_steering() } else { @pointer() is none }

  self = if @is_mouse_steering() {
    Controls { steerer: @steerer, mouse: @mouse, turn: @turn }
  } else {
    Controls {}
  }
}

pub fn Controls.resume(edit self) {
  if @is_mouse_steering() { @steerer = :mouse(@mouse) }
}

fn Controls.is_mouse_steering(self) -> Bool { @keys.is_empty() and @steerer is :mouse(_) }

// One tick. A key is all or nothing, so its turn builds up slowly, and a tap makes a gentle curve.
pub fn Controls.intent(edit self, weaver: Weaver, camera: Camera) -> Intent {
  @turn = if @keys.is_empty() {
    ticks.eased(@turn, @turn_to_pointer(weaver, camera), 0.14)
  } else {
    ticks.eased(@turn, @turn_to_keys(weaver), 0.3)
  }

  leaps = @leap_ticks > 0
  @leap_ticks = max(0, @leap_ticks - 1)
  Intent { turn: @turn * min(1.0, weaver.distance / warm_up_distance), leaps }
}

fn Controls.turn_to_pointer(self, weaver: Weaver, camera: Camera) -> F64 {
  point = @pointer()?.point else return 0.0
  way = point - camera.to_screen(weaver.position)
  if way.length() < dead_zone { return 0.0 }
  (turn_between(weaver.heading, way.angle()) * 0.7).clamp(-1.0, 1.0)
}

fn Controls.turn_to_keys(self, weaver: Weaver) -> F64 {
  var way = Vector {}
  for code in @keys { way = way + (direction_of(code) else Vector {}) }
  if way.length() == 0.0 { return 0.0 }
  (turn_between(weaver.heading, way.angle()) * 0.75).clamp(-0.85, 0.85)
}
