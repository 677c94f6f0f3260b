// The rules of the house, as the plumber would tell them.
import icons { Icon }
import widgets/dialog
import widgets/shortcuts
import ./keys
import ./rules/house { price_of_refit }
import ./rules/plumber { price_of_drop, price_of_half_wall, price_of_slope }

pub view HandbookButton() {
  var is_open = false

  <button on.click={@is_open = true}><Icon name={icons.book_open}/>"Help"</button>
  if @is_open {
    <dialog.Dialog aria-label="Help" on.close={@is_open = false}>
      <div class="handbook">
        <Handbook/>
        <button on.click={@is_open = false}>"Close"</button>
      </div>
    </dialog.Dialog>
  }
}

view Handbook() {
  <h2 tabindex="-1" autofocus>"The plumber's handbook"</h2>
  <p>
    <strong>"Water won't climb. "</strong>
    "Every pipe slopes, so a floor can carry one for a room and a half. By then it has to find a "
    "solid wall to go down. A pipe in a wall is a downpipe."
  </p>
  <p>
    <strong>"No pipe crosses a doorway. "</strong>
    "Neighboring rooms get one, unless a pipe was in that wall first. If a drain is stranded, "
    "brick up a doorway below it. Dolls in parlors, and some clients, want a doorway between all "
    "neighbors. They mind a missing one, whether a pipe or your bricks kept it out."
  </p>
  <p>
    <strong>"Bricks come out for nothing. "</strong>
    "Press Knock through and pick a bricked wall, and it's a doorway like any other. But I can't "
    "open a wall that has a pipe in it, even a dry one."
  </p>
  <p>
    <strong>"I lay the cheapest run, and never move an old one. "</strong>
    "It's {price_of_drop}¢ to drop a notch, {price_of_slope}¢ to slope across a quarter of a room, "
    "and {2 * price_of_half_wall}¢ to go down a wall. Sharing a pipe is free, so the order matters."
  </p>
  <p>
    <strong>"Dolls have sharp ears. "</strong>
    "They hear a pipe behind the headboard, or under an upstairs bed. Give them two sinks or more, "
    "one downpipe at most and nothing to grumble at, and they'll call it tidy."
  </p>
  <p>
    <strong>"I'll refit a room where it stands. "</strong>
    "Press Refit, choose a kind, and pick the room. If it's that kind already, I mirror it. It's "
    "{price_of_refit}¢ plus any new pipe, with no refunds, and every doorway and pipe stays put. On "
    "a job, the new kind comes out of the stock and the old one goes back."
  </p>
  <p>
    <strong>"A pipe that nothing drains through runs dry. "</strong>
    "It goes dull, and I cap it. It doesn't gurgle or count as a downpipe, but it still keeps a "
    "doorway out of its wall. A fixture over its cap uses it for nothing, and I'll join it like any "
    "other. From there down it's wet again."
  </p>
  <shortcuts.Sheet commands={keys.commands}/>
}
