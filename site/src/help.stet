// A dialog that explains what's on the screen.
import widgets/dialog
import widgets/shortcuts
import ./commands { commands }
import ./rules/story { longest_route }

var is_open = false

pub fn open() { @is_open = true }

pub view Help() {
  if @is_open {
    <dialog.Dialog aria-label="How gossip works" on.close={@is_open = false}>
      // Otherwise Close gets the focus, and a short window opens at the bottom.
      <h2 tabindex="-1" autofocus>"How gossip works"</h2>
      <p>
        "A minotaur remembers one story: the way to some hay, in up to {longest_route} steps, and when "
        "anyone last saw it. When two meet, the fresher story wins, or else the shorter. Retelling "
        "never makes a sighting newer, and bad news isn't passed on, since that would be impolite."
      </p>
      <ul>
        <li>"A gray minotaur has no story. Sparks fly where one is changing his mind."</li>
        <li>
          "Threads on the floor point the way that people say to go, and fray as the news ages."
        </li>
        <li>"A dashed outline is hay that has gone, but is still believed in."</li>
        <li>"A question mark is someone who came for nothing, or ran into a new wall."</li>
      </ul>
      <p>
        "Press a rumor in the list to pick it out. Scroll, pinch or press + and − to look closer. The arrow keys move the view."
      </p>
      <shortcuts.Sheet commands={commands}/>
      <footer><button class="primary" on.click={@is_open = false}>"Close"</button></footer>
    </dialog.Dialog>
  }
}
