// The rules, as the player reads them.
import widgets/dialog
import widgets/shortcuts
import ./commands
import ./draft
import ./rules/scores { leeway }

pub view Help(on.close) {
  <dialog.Dialog class="panel help" aria-label="How to play" on.close={on.close()}>
    <h2 tabindex="-1" autofocus>"How to play"</h2>
    <p>
      "Summer is shrinking the oasis, and you choose where. Part every pair of rivals, in as few weeks as you can."
    </p>
    <ul>
      <li>
        <b>"One square dries each week. "</b>
        "It has to be at the water's edge. Point at it, or tap it once, to see what would happen."
      </li>
      <li>
        <b>"Pools join only along edges. "</b>
        "An animal drinks from the square that it faces. A red line shows the water that joins two rivals."
      </li>
      <li>
        <b>"The largest chooses first. "</b>
        "Each animal takes the nearest place that it can walk to, and pushes a smaller one out of it. On a tie, it goes to its own left."
      </li>
      <li><b>"Fish retreat. "</b>"Each swims one square a week toward the dark, deep water."</li>
      <li>
        <b>"Nobody is left to suffer. "</b>
        "A square can't dry if a fish would be cut off from deep water, or an animal would have nowhere to drink."
      </li>
    </ul>
    <p>
      "On the twelve oases, par is the fewest weeks possible. It earns three stars, and up to {leeway} weeks more earns two."
    </p>
    <h3>"Your own oases"</h3>
    <p>
      "Draw one under “Make an oasis”, and win a try of it to put it in “My oases”, where you can share it by a link, or flip it to play its mirror image. Its par is only the shortest way that's known, so anyone may beat it."
    </p>
    <h3>"Keys"</h3>
    <p>
      "The arrow keys choose a square and Enter "
      if draft.is_open { "uses the tool on it." } else { "dries it." }
    </p>
    <shortcuts.Sheet commands={commands.current}/>
    <footer><button class="primary" on.click={on.close()}>"Back to the oasis"</button></footer>
  </dialog.Dialog>
}
