// The brief for the job that's open, the verdict on it, and the list of jobs to choose from.
import icons { Icon }
import widgets/dialog
import ./game
import ./housewarming { Confetti }
import ./question { ask_to_start_over }
import ./rings { say_ring_comes_first }
import ./rules/jobs { Job }
import ./rules/wishes { Wish }
import ./saving

fn open_job(job: Job) {
  if game.is_ring_lost { say_ring_comes_first() } else if job != game.job { saving.switch_to(job) }
}

pub view JobsButton() {
  var is_choosing = false

  <button disabled={game.is_ring_lost} on.click={@is_choosing = true}>
    <Icon name={icons.clipboard_list}/>"Jobs"
  </button>
  if @is_choosing { <JobList on.close={@is_choosing = false}/> }
}

pub view Brief() {
  <section class="brief">
    <h2>{game.job.title}</h2>
    <p>{game.job.blurb}</p>
    <ul class="wishes">
      for i, wish in game.job.wishes() key i { <WishRow wish={wish}/> }
    </ul>
  </section>
}

// A wish isn't ticked until the last room is in, since any room might break it.
view WishRow(wish: Wish) {
  if wish.is_broken_by(game.house) {
    <li class="broken">
      <Icon name={icons.circle_x}/><span>{wish.words()}</span><i class="sr-only">"(not met)"</i>
    </li>
  } else if game.progress == :building {
    <li><Icon name={icons.circle_dashed}/><span>{wish.words()}</span></li>
  } else {
    <li class="met">
      <Icon name={icons.circle_check}/><span>{wish.words()}</span><i class="sr-only">"(met)"</i>
    </li>
  }
}

view JobList(on.close) {
  <dialog.Dialog aria-label="Order book" on.close={on.close()}>
    <div class="job-list">
      <h2>"The plumber's order book"</h2>
      for job in saving.jobs {
        <button
          class="job"
          aria-label={job.title}
          aria-current={job == game.job}
          on.click={
            open_job(job)
            on.close()
          }
        >
          <Silhouette job={job}/>
          <span><strong>{job.title}</strong><small>{job.blurb}</small></span>
          if saving.best_bills.get(job.name) is some(bill) {
            <span class="badge success">"Done for {bill}¢"</span>
          }
        </button>
      }
      <button on.click={on.close()}>"Close"</button>
    </div>
  </dialog.Dialog>
}

view Silhouette(job: Job) {
  <svg class="silhouette" viewBox="0 0 50 40" aria-hidden="true">
    for plot in job.plots() key plot {
      <rect x={plot.column * 10} y={30 - plot.storey * 10} width="9" height="9" rx="1.5"/>
    }
  </svg>
}

pub view Verdict() {
  live broken = game.job.wishes().filter(wish => wish.is_broken_by(game.house))
  live next =
    Job.all.first_where(job => job.commission() is not none and not saving.best_bills.has(job.name))

  if game.is_ring_lost or game.shift.has_work() or game.progress == :building { return }
  <div class="banner">
    if game.progress == :unsatisfied {
      <p role="status">
        "The rooms are all in, with {@broken.size.with_noun("wish", "wishes")} not met."
      </p>
      <button on.click={ask_to_start_over(event)}>"Try again"</button>
    } else if game.is_housewarming {
      <p role="status">"Every wish is met! The dolls wash their hands for the housewarming…"</p>
    } else if @next is some(next) {
      <p role="status">"{game.job.title}: done for {game.house.bill()}¢."</p>
      <button class="primary" on.click={open_job(next)}>"Next job"</button>
    } else {
      <p role="status">"That's every job in the book. The plumber puts the kettle on."</p>
    }
  </div>
  <Confetti/>
}
