// A puzzle in which the player dials a number on a keypad that won't keep still.
import icons { Icon }
import site
import widgets/toasts
import widgets/tooltips
import ./book_dialog { BookDialog }
import ./caption { Caption }
import ./habit_list { HabitList }
import ./note { Note, Progress }
import ./outlook { Outlook }
import ./telephone { Telephone }

const config = site.Config { base: "./" }

var is_book_open = false

view Page() {
  <div class="room">
    <Header/>
    <main>
      <Note/>
      <section class="stage" aria-label="Telephone"><Telephone/><Caption/></section>
      <Progress/>
      <Outlook/>
      <HabitList/>
    </main>
    if @is_book_open { <BookDialog on.close={@is_book_open = false}/> }
    <toasts.ToastList/>
    <tooltips.Tooltips/>
  </div>
}

view Header() {
  <header>
    <h1>"The " <em>"Restless"</em> " Telephone"</h1>
    <nav>
      <button aria-label="Phone book" on.click={@is_book_open = true}>
        <Icon name={icons.book_user}/><span class="wide-only">"Phone book"</span>
      </button>
    </nav>
  </header>
}
