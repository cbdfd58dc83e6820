// The page: the labyrinth on a canvas, and a panel beside it.
import widgets/toasts
import widgets/tooltips
import ./board { Board }
import ./card { Card }
import ./commands
import ./help { Help }
import ./play
import ./stage { Stage }
import ./toolbox { Toolbox }
import ./transport { Transport }

view Page() {
  <main on.keydown={commands.press_key(event)}>
    <Stage/>
    <aside class="panel">
      <header>
        <h1>"Asking the Way"</h1>
        <p>
          "Lost minotaurs trade directions to supper. Each wears the color of the rumor he believes."
        </p>
      </header>
      <Toolbox/>
      if play.answer is some(answer) { <Card answer={answer}/> }
      <Board bulletin={play.bulletin}/>
      <Transport/>
    </aside>
    <Help/>
    <toasts.ToastList/>
    <tooltips.Tooltips/>
  </main>
}
