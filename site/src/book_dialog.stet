// The phone book, where the player chooses whom to call.
import icons { Icon }
import widgets/dialog
import ./book { Errand }
import ./directory
import ./game
import ./number { Number }
import ./records
import ./stars { Stars }

pub view BookDialog(on.close) {
  var daily = directory.daily_errand(directory.today())

  fn choose(errand: Errand) {
    game.open(errand)
    on.close()
  }

  <dialog.Dialog class="book" aria-label="Phone book" on.close={on.close()}>
    <header>
      <h2>"Phone book"</h2>
      <p class="total muted">"{book.stars_earned(records.all)} of {3 * book.size} stars"</p>
      <button class="ghost icon" aria-label="Close" on.click={on.close()}>
        <Icon name={icons.x}/>
      </button>
    </header>
    <div class="chapters">
      for chapter in book.chapters key chapter.title {
        <section>
          <h3 class="eyebrow">{chapter.title}</h3>
          for listing in chapter.listings key listing.name {
            <Entry
              name={listing.name}
              digits={listing.number}
              par={listing.par}
              on.choose={choose(listing.errand())}
            />
          }
        </section>
      }
      <section>
        <h3 class="eyebrow">"Today"</h3>
        <Entry
          name={@daily.name}
          digits={@daily.puzzle.number}
          par={@daily.puzzle.par()}
          on.choose={choose(@daily)}
        />
      </section>
      <AnyNumber on.found={choose(value)}/>
    </div>
  </dialog.Dialog>
}

view Entry(name: Str, digits: Number, par: Int, on.choose) {
  <button
    class="plain entry"
    aria-current={if digits == game.real_phone.number { "true" }}
    on.click={on.choose()}
  >
    <b>{name}</b>
    <span class="detail">"{number.written(digits)} · par {par}"</span>
    <Stars count={records.all.star_count(digits)}/>
  </button>
}

view AnyNumber(on.found: Errand) {
  var typed = ""
  var problem = ""

  fn look_up() {
    wanted = number.read(@typed) else {
      @problem = "A number has {number.fewest_digits} to {number.most_digits} digits."
      return
    }

    match directory.look_up(wanted, directory.today()) {
      some(errand) => on.found(errand)
      none => @problem = "The operator can’t find a way to dial that one."
    }
  }

  <form on.submit={look_up()}>
    <label class="eyebrow" for="any-number">"Any other number"</label>
    <div class="field">
      <input
        id="any-number"
        inputmode="numeric"
        autocomplete="off"
        placeholder="{number.fewest_digits} to {number.most_digits} digits"
        aria-invalid={not @problem.is_empty()}
        value={edit @typed}
        on.input={@problem = ""}
      />
      <button>"Dial it"</button>
    </div>
    <p class="danger" role="alert">{@problem}</p>
  </form>
}
