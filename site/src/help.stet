// A dialog that explains what's on the screen.
import widgets/dialog
import widgets/shortcuts
import ./commands { commands }
import ./rules/signpost { most_signposts }
import ./rules/story { longest_route }

var is_open = false

pub fn open() { @is_open = true }

pub view Help() {
  if @is_open {
    <dialog.Dialog aria-label="How gossip works" on.close={@is_open = false}>
      // Otherwise Close gets the focus, and a short window opens at the bottom.
      <h2 tabindex="-1" autofocus>"How gossip works"</h2>
      <p>
        "A minotaur remembers one story: the way to some hay, in up to {longest_route} steps, and when "
        "anyone last saw it. When two meet, the fresher story wins, or else the shorter. Retelling "
        "never makes a sighting newer, and nobody complains aloud, since that would be impolite."
      </p>
      <h3>"Signposts"</h3>
      <p>
        "Plant up to {most_signposts} with Signs, and tap one's slate or cell to pull it up. Whoever "
        "comes within reach chalks where and when he found hay gone, and reads what's there. A signpost "
        "keeps the four newest notices, one to a rumor. Ask lists them, or a minotaur's warning."
      </p>
      <p>
        "A notice beats a story about its place whose sighting is no newer. A reader with such a "
        "story is turned back: he drops it, wastes no trip, and keeps the notice as his warning. "
        "Other readers take the newest notice, unless they have newer news. Whoever has a warning "
        "refuses any story that it beats, and turns back anyone he meets who believes one. Nobody "
        "else picks it up by ear, so bad news burns along a rumor's believers and stops where they do."
      </p>
      <p>
        "Putting hay back wipes nothing, so a warning can turn someone back from hay that's there, "
        "until he sees it or hears a newer sighting. Notices and warnings go when their rumor "
        "leaves the list."
      </p>
      <h3>"Playing courier"</h3>
      <p>
        "Ask a minotaur, press “Carry him”, and tap any cell to set him down there, whatever walls "
        "lie between. Escape, another tool, or a tap on the sea or on his own cell calls it off."
      </p>
      <p>
        "He keeps his hunger, his warning and his letdowns, and trades news as soon as the world "
        "goes on. But he learns no turns in the air, so he forgets his story unless he's set down on "
        "its route, or one open step from where he stood."
      </p>
      <h3>"What you see"</h3>
      <ul>
        <li>"A gray minotaur has no story. Sparks fly where one is changing his mind."</li>
        <li>
          "Threads on the floor point the way that people say to go, and fray as the news ages."
        </li>
        <li>"A dashed outline is hay that has gone, but is still believed in."</li>
        <li>"A question mark is someone who came for nothing, or ran into a new wall."</li>
        <li>"A cross is someone who has just been turned back, in that rumor's color."</li>
        <li>"A crossed-out pennant on a signpost is a notice."</li>
        <li>
          "“Turned back” counts the stories that were dropped for a notice or a warning. Under a total "
          "is how many came in the last 60 seconds of the world's time."
        </li>
      </ul>
      <p>
        "Press a rumor in the list to pick it out, and shade the rest. Scroll, pinch or press + and − to look closer. The arrow keys move the view."
      </p>
      <shortcuts.Sheet commands={commands}/>
      <footer><button class="primary" on.click={@is_open = false}>"Close"</button></footer>
    </dialog.Dialog>
  }
}
