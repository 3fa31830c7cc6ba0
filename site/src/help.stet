import icons { Icon }
import widgets/dialog
import widgets/shortcuts
import ./commands
import ./score
import ./worksheet

pub view HelpDialog(on.close) {
  <dialog.Dialog class="help" aria-label="How to play" on.close={on.close()}>
    <header>
      <h2>"How to play"</h2>
      <button class="ghost icon" aria-label="Close" on.click={on.close()}>
        <Icon name={icons.x}/>
      </button>
    </header>
    <ol>
      <li>
        <b>"Dial the number, and press Call. "</b>
        "The display has to match exactly. The key that you need next has a gold rim."
      </li>
      <li>
        <b>"Your finger is short. "</b>
        "It reaches the key under it, and those that touch that one at a side or a corner."
      </li>
      <li>
        <b>"Every digit has a habit. "</b>
        "It moves the keys each time it’s pressed, while your finger stays at the spot."
      </li>
      <li>
        <b>"Mistakes are useful. "</b>
        "Erase takes a wrong digit off the display, but leaves the keys where it put them. "
        "Erase and Call move no keys, so they also serve as stepping stones."
      </li>
      <li>
        <b>"Every press counts. "</b>
        "Par is the fewest that will do, and earns three stars. "
        "Up to {score.spare_presses} more earn two."
      </li>
      <li>
        <b>"Plan in pencil. "</b>
        "Pick up the Pencil to try as many as {worksheet.page_size} presses on a sketch, for free. "
        "Rub out takes back the last one, and Dial it makes them all for real. "
        "Put the pencil down, and your plan stays for as long as you follow it."
      </li>
      <li>
        <b>"Show a friend. "</b>
        "Copy my presses gives you a link with your presses and your plan, "
        "up to {worksheet.page_size} in all. It opens in pencil."
      </li>
    </ol>
    <section class="wide-only">
      <h3 class="eyebrow">"With a keyboard, type the digits"</h3>
      <shortcuts.Sheet commands={commands.named}/>
    </section>
  </dialog.Dialog>
}
