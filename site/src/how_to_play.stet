// The rules, for a newcomer.
import icons { Icon }
import widgets/dialog

pub view HowToPlay() {
  <ol>
    <li>
      <b>"Get two secret pairs. "</b>
      "You want one pair of dogs entwined, and the other kept apart."
    </li>
    <li>
      <b>"Swap two neighbors. "</b>
      "Left leash over right adds one to their count, and under takes one away. You can't directly undo the last crossing."
    </li>
    <li>
      <b>"Keep a straight face. "</b>
      "Crossing a pair the same way again winds it tighter, but friends who catch on will unwind it."
    </li>
    <li>
      <b>"Score after eighteen crossings. "</b>
      "You gain your first pair's twists and lose your second pair's. A count of −3 is three twists, just as +3 is."
    </li>
    <li>
      <b>"Play a match, for a longer game. "</b>
      "That's two to six walks, with new pairs for each and a break between them. The highest total wins. A tie goes to whoever won more walks, and is otherwise shared."
    </li>
  </ol>
}

pub view HowToPlayButton() {
  var is_open = false

  <button class="ghost" aria-label="How to play" on.click={@is_open = true}>
    <Icon name={icons.book_open}/>
    <span class="wide-only">"How to play"</span>
  </button>
  if @is_open {
    <dialog.Dialog aria-label="The rules" on.close={@is_open = false}>
      <div class="stack">
        <h2>"How to play"</h2>
        <HowToPlay/>
        <button class="primary" on.click={@is_open = false}>"Got it"</button>
      </div>
    </dialog.Dialog>
  }
}
