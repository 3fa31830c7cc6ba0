// The note beside the telephone, which says whom to call and why.
import ./book
import ./game
import ./number

pub view Note() {
  <section class="note sheet" aria-label="Your call">
    <p class="eyebrow">
      if book.position_of(game.real_phone.number) is some(position) {
        "Call {position + 1} of {book.size}"
      } else {
        "Not in the book"
      }
    </p>
    <h2>{game.errand.name}</h2>
    <p class="target">{number.written(game.real_phone.number)}</p>
    <p class="reason">{game.errand.reason}</p>
  </section>
}
