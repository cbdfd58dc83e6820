// The world that's being played, the player's hand in it, and what the panel says of them. They
// change together, and only this file can change them.
import browser
import shading { Vec2 }
import widgets/dialog
import widgets/toasts
import ./camera
import ./floating
import ./hand/hand { Hand, Tool }
import ./hand/keyboard
import ./life/bulletin { Bulletin }
import ./life/interview { Interview }
import ./life/rumors
import ./life/world { World }
import ./pace
import ./rules/grid { Heading }
import ./rules/topic { Topic }
import ./scene/figures
import ./scene/scene { Scene }
import ./scene/spotlight { Spotlight }
import ./shot
import ./wording

const ticks_between_bulletins = 5

// The world and its scene are kept on the CPU, so they survive the loss of the GPU.
pub var seed = 1
var world = World.new(@seed)
var scene = Scene.of(@world)
pub var hand = Hand.new()
pub var spotlight = Spotlight {}

// The panel and the answers read these copies and not the world, so that they aren't redrawn at
// every tick.
pub var bulletin = Bulletin.of(@world)
pub var answer: Interview? = none

pub live asked_signpost =
  @bulletin.signposts.first_where(post => @hand.asked == :signpost(post.place))

// The panel may be a few ticks behind a world that's running, but not one that stands still.
tested claim if pace.is_paused or @world.labyrinth.now == 0 {
  @bulletin.rumors == rumors.tally(@world.labyrinth)
    and @answer == @hand.asked_minotaur().map(who => interview.ask(@world, who))
}

// ## Running

// Moves everything on by some of the screen's time.
pub fn advance(seconds: F64) {
  world_seconds = pace.pass(seconds)
  while pace.take_tick() {
    @world.step()
    if @world.labyrinth.now % ticks_between_bulletins == 0 { refresh_panel() }
  }

  if camera.is_following and @hand.asked_minotaur() is some(who) {
    camera.glide_toward(figures.chest_of(@world, who, F32(pace.part_tick)), seconds)
  }

  track_speaker()
  @scene.follow(@world, seconds, world_seconds)
}

pub fn draw(canvas: HTMLCanvasElement) {
  @scene.draw(canvas, @world, shot.of(@world, @hand, @bulletin, @spotlight))
}

fn refresh_panel() {
  @bulletin.update(@world)
  @answer = @hand.asked_minotaur().map(who => interview.ask(@world, who))
  if @answer is none { camera.stop_following() }
  track_speaker()
  if not @bulletin.rumors.any(rumor => rumor.topic == @spotlight.on) { @spotlight.on = none }
}

fn track_speaker() {
  found = floating.find_speaker(@hand.asked, @world, F32(pace.part_tick), camera.viewport)
  if found is some(speaker) { floating.keep_clear_of(speaker) }
}

// ## The panel's buttons

pub fn toggle_pause() {
  pace.set_paused(not pace.is_paused)
  refresh_panel()
}

pub fn toggle_spotlight(topic: Topic) {
  @spotlight.on = if @spotlight.on == topic { none } else { topic }
}

pub action offer_new_labyrinth() {
  skip if running

  may_go = not @world.has_changes()
    or await dialog.confirm(
      "Start a new labyrinth?",
      detail: "Your changes to this one's walls, hay, signposts and minotaurs will be lost.",
      accept: "Start a new one",
      decline: "Keep this one",
      is_destructive: true,
    )
  if may_go { start_over() }
}

fn start_over() {
  @seed = Random.below(1_000_000_000)
  @world = World.new(@seed)
  @scene = Scene.of(@world)
  (@bulletin, @spotlight) = (Bulletin {}, Spotlight {})
  let_go()
  dismiss()
  pace.set_paused(false)
}

// ## The tools

pub fn dismiss() {
  @hand.asked = :nobody
  refresh_panel()
}

pub fn choose(tool: Tool) { @hand.choose(tool) }

pub fn prepare_to_carry() { @hand.prepare_to_carry() }

pub fn call_off() { @hand.call_off() }

pub fn hover(at: Vec2?) { @hand.hover(at) }

pub fn press(at: Vec2) { @hand.press(at, @world) }

pub fn drag(to: Vec2) {
  @hand.drag(to, camera.viewport, edit @world)
  refresh_panel()
}

pub fn let_go() { @hand.let_go() }

pub fn release(at: Vec2) {
  @hand.release(at, edit @world)
  refresh_panel()
}

pub fn tap(at: Vec2) {
  aimed = @hand.aim(at, @world, F32(camera.viewport.cell_pixels()))
  @hand.tap(aimed, edit @world) catch refusal { toasts.show(wording.refusal(refusal)) }
  refresh_panel()
}

// ## The keyboard's pointer

// The view goes with the pointer, and so stops following a minotaur.
pub fn nudge(heading: Heading) {
  keyboard.nudge(edit @hand, pointer_in_view() else camera.middle_cell(), heading)
  if @hand.at is some(at) { camera.pan_to_show(at) }
}

// If the player can't see the pointer, this only brings it out.
pub fn use_tool() {
  at = pointer_in_view() else return @hand.steer_to(camera.middle_cell())
  keyboard.use_tool(edit @hand, at, edit @world) catch refusal {
    toasts.show(wording.refusal(refusal))
  }

  refresh_panel()
}

fn pointer_in_view() -> Vec2? {
  if @hand.at is some(at) and camera.viewport.shows(at) { at } else { none }
}
