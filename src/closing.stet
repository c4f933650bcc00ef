// Lets a read show a mystery as closed only once no extension can reopen it.
//
// That takes `settled_now`, which a `read` route can't call, so a background task calls it for
// them. A `write` route could, but it would log an audit line before every read of an open mystery.
import error
import server/http { Request }
import server/mailbox { Mailbox }
import server/rules
import ./state { database, settled_now, State }

// Whatever had closed by this time has closed for good.
pub locked port Settled = SettledTime { get, set }

pub type SettledTime { time: Moment }

pub fn SettledTime.new() -> SettledTime { SettledTime { time: Moment.epoch() } }

fn SettledTime.get(self) -> Moment { @time }

fn SettledTime.set(edit self, time: Moment) { @time = time }

// It replies with `settled_now`, or with none while a failing disk leaves a change in doubt.
pub locked port Settler = Mailbox<(), Moment?>

const readers_per_turn = 512

pub fn add_task(edit router: http.Router<Text>) {
  router.background(() => {
    mailbox.serve_batches(Settler, readers_per_turn, readers => List.filled(readers.size, settle()))
  })
}

fn settle() -> Moment? {
  now = settled_now(rules.no_caller()) catch _ { return none }
  Settled.set(now)
  now
}

// Returns `view` of the present. `closes` gives the `closes_at` of each mystery that a reply shows.
// This only waits for the store the first time that it finds one of them in the past.
pub fn read<T: Copy + Owned>(
  request: Request,
  view: pure fn(State, Moment) -> T fails error.Error,
  closes: fn(T) -> List<Moment>,
) -> T {
  // This comes before the read, so that the state has every change up to `settled`.
  (settled, now) = (Settled.get(), Clock.now())
  reply = database.read(request, state => view(state, now))
  if not closes(reply).any(close => settled < close <= now) { return reply }

  later = mailbox.call(Settler, (), is_read_only: true)
    else fail error.unavailable("a mystery may have been given more days")
  database.read(request, state => view(state, later))
}
