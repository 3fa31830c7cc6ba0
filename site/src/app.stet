// A puzzle in which the player dials a number on a keypad that won't keep still.
import icons { Icon }
import site
import widgets/shortcuts
import widgets/toasts
import widgets/tooltips
import ./attempt
import ./book_dialog { BookDialog }
import ./caption { Caption }
import ./commands
import ./game
import ./habit_list { HabitList }
import ./help { HelpDialog }
import ./note { Note }
import ./operator
import ./outlook { Outlook }
import ./peek
import ./progress { Progress }
import ./puzzle
import ./records
import ./score
import ./solver
import ./sound
import ./telephone { Telephone }

const config = site.Config { base: "./" }

// A record comes only from an attempt, and nothing else is saved but the tab's try and the sound.
claim never uses score.Records.add except [attempt.Attempt.add_score_to]
claim never uses Storage.set except [game.save_score, game.keep_try, sound.toggle]

// Only an attempt asks the operator, so that the hint is counted.
claim never uses operator.advise except [attempt.Attempt.ask_operator]
claim never uses solver.shortest_route except [puzzle.Puzzle.of, operator.advise]

type Overlay = book | help

var overlay: Overlay? = none
var listener = shortcuts.Listener()

fn hear_key(event: KeyEvent) {
  // Every press counts against the player, so a key that's held down counts once.
  if event.repeat { return }
  request = @listener.press(event, commands.all) else return

  // A resting mouse would otherwise keep the caption from saying what the key did.
  peek.look_away()
  match request {
    :press(key) => game.press(key)
    :toggle_pencil => game.toggle_pencil()
    :rub_out => game.rub_out()
    :dial_plan => game.dial_plan()
    :ask_operator => game.ask_operator()
    :start_over => game.start_over()
    :open_book => @overlay = :book
    :open_help => @overlay = :help
  }
}

view Page() {
  <div class="room" on.keydown={hear_key(event)}>
    <Header/>
    <main>
      <Note/>
      <section class="stage" aria-label="Telephone"><Telephone/><Caption/></section>
      <Progress key={game.try_id}/>
      <Outlook/>
      <HabitList/>
    </main>
    if @overlay is some(:book) { <BookDialog on.close={@overlay = none}/> }
    if @overlay is some(:help) { <HelpDialog on.close={@overlay = none}/> }
    <toasts.ToastList/>
    <tooltips.Tooltips/>
  </div>
}

view Header() {
  live sound_label = if sound.is_muted { "Turn the sound on" } else { "Turn the sound off" }

  <header>
    <h1>"The " <em>"Restless"</em> " Telephone"</h1>
    <Notice/>
    <nav>
      <button aria-label="Phone book" on.click={@overlay = :book}>
        <Icon name={icons.book_user}/><span class="wide-only">"Phone book"</span>
      </button>
      <button aria-label="How to play" on.click={@overlay = :help}>
        <Icon name={icons.circle_question_mark}/><span class="wide-only">"How to play"</span>
      </button>
      <button
        class="icon"
        aria-label={@sound_label}
        data-tip={@sound_label}
        on.click={sound.toggle()}
      >
        <Icon name={if sound.is_muted { icons.volume_x } else { icons.volume_2 }}/>
      </button>
    </nav>
  </header>
}

// Stet's own message about a failed save would lie over the game, so that's said here instead.
view Notice() {
  live has_save_failed = records.has_save_failed or sound.has_save_failed

  if records.are_damaged or @has_save_failed {
    <div class="notice alert warning" role="alert">
      if records.are_damaged { <p>"Some of your saved stars couldn't be read."</p> }
      if @has_save_failed { <p>"Your changes couldn't be saved on this device."</p> }
    </div>
  }
}
