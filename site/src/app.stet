// A puzzle in which the player dials a number on a keypad that won't keep still.
import ./caption { Caption }
import ./habit_list { HabitList }
import ./note { Note, Progress }
import ./outlook { Outlook }
import ./telephone { Telephone }

view Page() {
  <div class="room">
    <header><h1>"The " <em>"Restless"</em> " Telephone"</h1></header>
    <main>
      <Note/>
      <section class="stage" aria-label="Telephone"><Telephone/><Caption/></section>
      <Progress/>
      <Outlook/>
      <HabitList/>
    </main>
  </div>
}
