// The page: the labyrinth on a canvas, and a panel beside it.
import widgets/dialog
import widgets/toasts
import widgets/tooltips
import ./board { Board }
import ./card { Card, Prompt, SignpostCard }
import ./commands
import ./hand/hand { Hand }
import ./help { Help }
import ./life/world { World }
import ./play
import ./stage { Stage }
import ./strays
import ./toolbox { Toolbox }
import ./transport { Transport }

// No button, key or task replaces a labyrinth that the player has changed, unless he has said yes.
claim before play.start_over() {
  World.has_changes returned false or dialog.confirm returned true
}

claim never uses World.new except [play.start_over, play.world]

// Nobody is carried except by the tap that sets him down.
claim never uses World.carry except [Hand.set_down]

view Page() {
  <main on.mount={strays.listen()} on.keydown={commands.press_key(event)}>
    <Stage/>
    <aside class="panel">
      <header>
        <h1>"Asking the Way"</h1>
        <p>
          "Lost minotaurs trade directions to supper. Each wears the color of the rumor he believes."
        </p>
      </header>
      <Toolbox/>
      <Board bulletin={play.bulletin}/>
      <Transport/>
    </aside>
    if play.answer is some(answer) {
      if play.hand.is_about_to_carry() {
        <Prompt answer={answer}/>
      } else {
        <Card key={answer.name} answer={answer}/>
      }
    }
    if play.asked_signpost is some(post) {
      <SignpostCard key={post.place.index()} post={post} now={play.bulletin.now}/>
    }
    <Help/>
    <dialog.ConfirmDialog/>
    <toasts.ToastList/>
    // A tooltip would keep Escape for itself.
    if not play.hand.is_about_to_carry() { <tooltips.Tooltips/> }
  </main>
}
