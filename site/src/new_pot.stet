// The dialog in which the player chooses what to make.
import icons { Icon }
import locale
import time { Date }
import widgets/dialog
import ./commissions { Commission, Entry, Job }
import ./examples { example }
import ./forms { Form }
import ./game
import ./portrait { Portrait }
import ./saves
import ./stars { Stars }

fn local_today() -> Date {
  locale.local_date(Clock.now()) else panic("a browser knows its own time zone")
}

pub view NewPotDialog(on.close) {
  var chosen = game.recipe.job()
  var is_by_eye = game.recipe.is_by_eye
  var today = local_today()

  // The last pot's job may no longer be on offer.
  live job: Job = match @chosen {
    :ordered(:daily(_)) => :ordered(:daily(@today))
    :ordered(:entry(entry)) if not saves.book.is_open(entry) => :free(entry.form)
    else => @chosen
  }

  task watch_for_midnight {
    loop {
      await sleep(1s)
      @today = local_today()
    }
  }

  <dialog.Dialog class="new-pot" aria-label="A new pot" on.close={on.close()}>
    <form
      on.submit={
        game.start(@job, @is_by_eye)
        on.close()
      }
    >
      <h2>"What will you make?"</h2>
      <div class="forms" role="group" aria-label="Free forms">
        for choice in Form.all {
          <label>
            <Portrait class="picture" recipe={example(choice)}/>
            <span>
              <input
                type="radio"
                name="job"
                aria-label={choice.title}
                checked={@job == :free(choice)}
                on.change={@chosen = :free(choice)}
              />
              {choice.title}
            </span>
            <small>"{choice.letters_needed()} letters"<br/>"limit {choice.limit}"</small>
          </label>
        }
      </div>
      <hgroup>
        <h3>"Or take a commission"</h3>
        <p>"It orders heavy words, and allows three hints and one mend."</p>
      </hgroup>
      <div class="book" role="group" aria-label="Commissions">
        <Offer
          commission={:daily(@today)}
          title="Today’s commission"
          is_open={true}
          job={@job}
          on.choose={@chosen = value}
        />
        for entry in Entry.all {
          <Offer
            commission={:entry(entry)}
            title={entry.title}
            is_open={saves.book.is_open(entry)}
            job={@job}
            on.choose={@chosen = value}
          />
        }
      </div>
      <div class="pinned">
        <label>
          <input type="checkbox" role="switch" checked={edit @is_by_eye}/>
          "Work by eye, with no forecast of a word’s lean"
        </label>
        if game.pot.stage() != :finished and not game.pot.coils.is_empty() {
          <p class="warning">"Starting will scrap the {game.pot.form.name} that’s on the wheel."</p>
        }
        <footer>
          <button type="button" on.click={on.close()}>"Cancel"</button>
          <button class="primary">"Start"</button>
        </footer>
      </div>
    </form>
  </dialog.Dialog>
}

view Offer(commission: Commission, title: Str, is_open: Bool, job: Job, on.choose: Job) {
  <label>
    <span>
      <input
        type="radio"
        name="job"
        aria-label={title}
        disabled={not is_open}
        checked={job == :ordered(commission)}
        autofocus={job == :ordered(commission)}
        on.change={on.choose(:ordered(commission))}
      />
      <b>{title}</b>
      <small class="form">{commission.form().title}</small>
    </span>
    <small class="words">{commission.words().join(" ")}</small>
    <small class="best">
      if saves.book.best(commission) is some(best) {
        "Best: "
        <Stars count={best.grade.stars}/>
        " in {best.word_count} words"
      } else if is_open {
        "Not filled yet"
      } else {
        <Icon name={icons.lock}/>
        "Locked"
      }
      if commission is :daily(_) {
        " · {saves.book.dates_filled().with_noun("date", "dates")} filled"
      }
    </small>
  </label>
}
