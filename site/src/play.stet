// The page's state, and the loop that runs the world and draws it.
import browser
import gpu
import graphics
import shading { Vec2, floor }
import extra/gestures { Motion }
import widgets/dialog
import widgets/toasts
import ./floating
import ./hand { Hand, Tool }
import ./hints
import ./life/bulletin { Bulletin }
import ./life/interview { Interview }
import ./life/rumors
import ./life/world { World }
import ./rules/clock { ticks_per_second }
import ./rules/grid { Heading }
import ./rules/hay
import ./rules/signpost
import ./rules/topic { Topic }
import ./scene/figures
import ./scene/phantom
import ./scene/placard { Placard }
import ./scene/scene { Scene, Shot }
import ./scene/spotlight { Spotlight }
import ./viewport { Viewport }

// A hidden tab gets no frames, and the world waits for it.
const longest_frame_seconds = 0.25
const hurried_speed = 4.0
const ticks_between_bulletins = 5
const following_cell_pixels = 64.0

// On a phone, the whole labyrinth would have cells too small to see into or to tap.
const least_first_cell_pixels = 16.0

var screen: HTMLCanvasElement? = none
pub var has_gpu: Bool? = none

// The world and its scene are kept on the CPU, so they survive the loss of the GPU.
var seed = 1
var world = World.new(@seed)
var scene = Scene.of(@world)
pub var bulletin = Bulletin.of(@world)
pub var answer: Interview? = none
pub var viewport = Viewport.new()
pub var hand = Hand.new()
pub var spotlight = Spotlight {}

pub live asked_signpost =
  @bulletin.signposts.first_where(post => @hand.asked == :signpost(post.place))

pub var is_paused = false
pub var is_hurried = false
pub var is_following = false

// How far the clock has got toward the next tick, from 0.0 to 1.0.
var part_tick = 0.0

// The panel may be a few ticks behind a world that's running, but not one that stands still.
tested claim if @is_paused or @world.labyrinth.now == 0 {
  @bulletin.rumors == rumors.tally(@world.labyrinth)
    and @answer == @hand.asked_minotaur().map(who => interview.ask(@world, who))
}

pub fn draw_on(canvas: HTMLCanvasElement) { @screen = canvas }

// ## What the player does

pub fn toggle_pause() {
  @is_paused = not @is_paused
  refresh_panel()
}

pub fn toggle_hurry() { @is_hurried = not @is_hurried }

pub action offer_new_labyrinth() {
  skip if running

  may_go = not @world.has_changes()
    or await dialog.confirm(
      "Start a new labyrinth?",
      detail: "Your changes to this one's walls, hay, signposts and minotaurs will be lost.",
      accept: "Start a new one",
      decline: "Keep this one",
      is_destructive: true,
    )
  if may_go { start_over() }
}

fn start_over() {
  @seed = Random.below(1_000_000_000)
  @world = World.new(@seed)
  @scene = Scene.of(@world)
  (@bulletin, @spotlight) = (Bulletin {}, Spotlight {})
  let_go()
  dismiss()
  @is_paused = false
}

pub fn toggle_spotlight(topic: Topic) {
  @spotlight.on = if @spotlight.on == topic { none } else { topic }
}

pub fn toggle_following() {
  @is_following = not @is_following
  if @is_following { @viewport.zoom_in_until(following_cell_pixels) }
}

pub fn dismiss() {
  @hand.asked = :nobody
  refresh_panel()
}

// The player can zoom while following a minotaur, but panning takes the view back.
pub fn move_view(motion: Motion) {
  if motion.scale == 1.0 { @is_following = false }
  @viewport.follow(motion)
}

pub fn zoom_by(scale: F64) { @viewport.zoom_by(scale) }

pub fn choose(tool: Tool) { @hand.choose(tool) }

pub fn offer_lift() { @hand.offer_lift() }

pub fn call_off() { @hand.call_off() }

pub fn hover(at: Vec2?) { @hand.hover(at) }

pub fn press(at: Vec2) { @hand.press(at, @world) }

pub fn drag(to: Vec2) {
  @hand.drag(to, @viewport, edit @world)
  refresh_panel()
}

pub fn let_go() { @hand.let_go() }

pub fn release(at: Vec2) {
  @hand.release(at, edit @world)
  refresh_panel()
}

pub fn tap(at: Vec2) {
  aimed = @hand.aim(at, @world, F32(@viewport.cell_pixels()))
  if not @hand.tap(aimed, edit @world) { refuse() }
  refresh_panel()
}

// The view goes with the pointer, and so stops following a minotaur.
pub fn nudge(heading: Heading) {
  @hand.nudge(pointer_in_view() else middle_cell(), heading)
  @is_following = false
  if @hand.at is some(at) { @viewport.pan_to_show(at) }
}

// If the player can't see the pointer, this only brings it out.
pub fn use_tool() {
  at = pointer_in_view() else return @hand.steer_to(middle_cell())
  if not @hand.use_tool(at, edit @world) { refuse() }
  refresh_panel()
}

fn pointer_in_view() -> Vec2? {
  if @hand.at is some(at) and @viewport.shows(at) { at } else { none }
}

fn middle_cell() -> Vec2 { @viewport.middle().map(floor) + 0.5 }

fn refuse() {
  toasts.show(
    if @hand.tool == :signs {
      "There's only room for {signpost.most_signposts} signposts. Tap one to pull it up."
    } else {
      "There's only room for {hay.most_stacks} haystacks. Try moving one."
    }
  )
}

// ## Running

// A browser may take its GPU away, as after a long sleep, and then have none for a while.
task find_gpu {
  loop {
    @has_gpu = await gpu.start()
    if @has_gpu == true {
      await gpu.lost()
      @has_gpu = none
    }

    await sleep(2s)
  }
}

// This is done once for each labyrinth, and not again when the GPU comes back.
task set_first_view {
  run while @screen is some(canvas)
  restart on @seed

  await until @has_gpu == true
  _ = await Window.next_frame()
  fit_to(canvas)
  @viewport.zoom_in_until(least_first_cell_pixels)
}

task run_frames {
  run while @has_gpu == true and @screen is some(canvas)
  restart on @seed

  var last_frame = await Window.next_frame()
  loop {
    now = await Window.next_frame()
    seconds = min((now - last_frame) / 1000.0, longest_frame_seconds)
    last_frame = now
    fit_to(canvas)
    world_seconds = seconds * speed()
    advance(world_seconds)
    if @is_following and @hand.asked_minotaur() is some(who) {
      @viewport.glide_toward(figures.chest_of(@world, who, F32(@part_tick)), seconds)
    }

    floating.track_speaker(@hand.asked, @world, F32(@part_tick), @viewport)
    @scene.follow(@world, seconds, world_seconds)
    @scene.draw(canvas, @world, shot())
  }
}

fn fit_to(canvas: HTMLCanvasElement) {
  graphics.resize_to_display(canvas)
  @viewport.resize(F64(canvas.client_width), F64(canvas.client_height))
}

fn shot() -> Shot {
  hung = placards()
  Shot {
    camera: @viewport.camera(),
    part_tick: F32(@part_tick),
    spotlight: @spotlight,
    phantoms: phantom.of_rumors(
      @bulletin.rumors.filter(rumor => @spotlight.lights_hay_at(rumor.topic.place))
    ),
    haystacks: hints.haystacks(@hand, @world, @spotlight),
    slates: List.filled_by(
      hung.size,
      k => (hung[k], hung[k].pennants(@bulletin.signposts[k], @spotlight)),
    ),
    strokes: hints.strokes(@hand, @world, F32(@part_tick), F32(@viewport.cell_pixels())),
  }
}

fn placards() -> List<Placard> {
  placard.hang(@bulletin.signposts, @world.labyrinth.hay, F32(@viewport.cell_pixels()))
}

// The panel reads these copies and not the world, so that it isn't redrawn at every tick.
fn refresh_panel() {
  @bulletin.update(@world)
  @answer = @hand.asked_minotaur().map(who => interview.ask(@world, who))
  if @answer is none { @is_following = false }
  floating.track_speaker(@hand.asked, @world, F32(@part_tick), @viewport)
  if not @bulletin.rumors.any(rumor => rumor.topic == @spotlight.on) { @spotlight.on = none }
}

fn speed() -> F64 {
  if @is_paused { 0.0 } else if @is_hurried { hurried_speed } else { 1.0 }
}

fn advance(seconds: F64) {
  @part_tick += seconds * F64(ticks_per_second)
  while @part_tick >= 1.0 {
    @world.step()
    @part_tick -= 1.0
    if @world.labyrinth.now % ticks_between_bulletins == 0 { refresh_panel() }
  }
}
