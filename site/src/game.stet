// The state of the page, and what moves it on.
import storage
import ./aiming
import ./atlas { Atlas, Entry }
import ./input/controls { Controls, Pointer }
import ./layout { Layout }
import ./measure { window_size }
import ./melody
import ./night { Kind }
import ./nights
import ./pilot { Pilot }
import ./scene { Scene }
import ./sound

// The pilot runs this night behind the title.
const title_night = 2

pub type Screen = title | playing | paused

pub var screen = Screen.title
pub var night_number: nights.Number = 1
pub var scene = Scene(nights.numbered(title_night), window_size())
pub var is_new_best = false

// Each kind has a slot of its own, so a tab that was opened before there were lanterns can't save
// over their crossings.
live plain_atlas = storage.slot("atlas", Atlas())
live lantern_atlas = storage.slot("lantern_atlas", Atlas())
live wants_lanterns = storage.slot("wants_lanterns", false)

// What the title's switch is at. Another tab can change it, so a crossing keeps a kind of its own.
pub live chosen_kind: Kind = if @wants_lanterns.value { :lanterns } else { :plain }

pub live chosen_atlas = if @chosen_kind == :plain {
  @plain_atlas.value
} else {
  @lantern_atlas.value
}

var controls = Controls()
var pilot = Pilot()

pub live is_under_way = @screen != :title and not @scene.crossing.is_over()
pub live is_steering = @screen == :playing and @is_under_way
pub live is_clear_of_menus = @screen == :playing and @scene.ending_to_show() is none

pub fn choose(kind: Kind) { @wants_lanterns.set(kind == :lanterns) }

pub fn start(number: nights.Number) {
  kind = if @screen == :title { @chosen_kind } else { @scene.crossing.night.kind() }
  sound.wake()
  @night_number = number
  @scene = Scene(nights.numbered(number, kind: kind), window_size())
  @controls = Controls()
  @screen = :playing
}

pub fn show_title() {
  @scene = Scene(nights.numbered(title_night), window_size())
  @pilot = Pilot()
  @screen = :title
}

pub fn pause() {
  if not @is_steering { return }
  @controls.pause()
  @screen = :paused
}

pub fn resume() {
  if @screen != :paused { return }
  @controls.resume()
  @screen = :playing
}

task pause_when_away {
  loop {
    await Window.wait_for(["blur"])
    pause()
  }
}

pub fn hold_key(code: Str) { @controls.hold_key(code) }
pub fn release_key(code: Str) { @controls.release_key(code) }
pub fn press(pointer: Pointer) { @controls.press(pointer) }
pub fn notice(pointer: Pointer) { @controls.notice(pointer) }
pub fn lift(pointer: Pointer) { @controls.lift(pointer) }
pub fn leap() { @controls.leap() }

pub fn let_go_of_lantern() {
  if @is_steering { @scene.let_go_of_lantern() }
}

// The canvas goes on hearing a drag that began before a pause.
pub fn follow(pointer: Pointer) {
  if @screen != :paused { @controls.follow(pointer) }
}

// One frame.
pub fn advance(seconds: F64) {
  if @screen != :paused {
    for _ in 0..@scene.pass(seconds) { tick() }
  }
}

pub fn aim_camera(seconds: F64, layout: Layout) {
  aiming.aim_camera(edit @scene, seconds, window_size(), layout)
}

fn tick() {
  if @screen == :title {
    _ = @scene.tick(@pilot.decide(@scene.crossing))
    if @scene.ending_to_show() is not none { show_title() }
  } else {
    events = @scene.tick(@controls.intent(@scene.crossing.weaver, @scene.camera))
    for event in events { sound.play(melody.notes_for(event, @scene.crossing)) }
    if events.has(:ended(:met)) { record_crossing() }
  }
}

fn record_crossing() {
  figure = @scene.constellation else return
  night = @night_number
  entry = Entry {
    name: figure.name,
    stars: @scene.crossing.stars_held(),
    ticks: @scene.crossing.ticks_run,
    sketch: atlas.sketch_of(figure),
  }

  @is_new_best = match @scene.crossing.night.kind() {
    :plain => @plain_atlas.change(it => it.offer(night, entry))
    :lanterns => @lantern_atlas.change(it => it.offer(night, entry))
  }
}
