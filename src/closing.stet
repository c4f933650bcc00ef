// Lets a route treat a mystery as closed only once no extension can reopen it.
//
// An extension that's made just before the close can't be read until it's synced. So a plain read
// at `Clock.now()` could call a mystery closed, or unseal it, when it's about to have more days.
// A time is settled once every earlier change can be read, and what had closed by then has closed
// for good. Settling one means waiting for the store, and a new route has two ways to do that:
//
// - If it gives out what's sealed until the close, use `unseal`, which waits on every request.
//   That's the simpler way, but it takes a `write` route, and each of those logs an audit line.
// - If it says whether a mystery has closed, use `read_status`. Players read such routes all week,
//   so they're `read` routes, and only wait the first time that they would show a close.
//
// A route that does neither, such as the notebook's, can use `Clock.now()`. A move has `tx.now`,
// which is already settled.
import error
import server/http { Request, SignedIn }
import server/mailbox { Mailbox }
import server/rules
import server/saved_state
import ./state { database, State }

// Returns `view` of the state at a settled time. It always waits.
pub fn unseal<T: Copy + Owned>(
  caller: SignedIn<Text>,
  request: Request,
  view: pure fn(State, Moment) -> T fails error.Error,
) -> T {
  now = settled_now(caller)
  database.read(request, state => view(state, now))
}

// Returns `view` of the present. `closes` gives the `closes_at` of each mystery that a reply shows.
// This only waits if one of them has passed since `Settled` was last set.
pub fn read_status<T: Copy + Owned>(
  request: Request,
  view: pure fn(State, Moment) -> T fails error.Error,
  closes: fn(T) -> List<Moment>,
) -> T {
  // This comes before the read, so that the state has every change up to `settled`.
  (settled, now) = (Settled.get(), Clock.now())
  reply = database.read(request, state => view(state, now))
  if not closes(reply).any(close => settled < close <= now) { return reply }

  later = mailbox.call(Settler, (), is_read_only: true)
    else fail error.unavailable("a mystery may have been given more days")
  database.read(request, state => view(state, later))
}

// Makes a change that saves nothing, and so returns once all earlier ones can be read. It fails
// with 503 while a failing disk leaves one of them in doubt.
fn settled_now(by: any saved_state.Author) -> Moment { database.change(by, (_, tx) => tx.now) }

// A `read` route can't make even that change, so `read_status` asks a background task to. The reply
// is a settled time, or none if the change failed.
pub locked port Settler = Mailbox<(), Moment?>

// The time that the task settled last, which spares later readers the wait.
pub locked port Settled = SettledTime { get, set }

pub type SettledTime { time: Moment }

pub fn SettledTime.new() -> SettledTime { SettledTime { time: Moment.epoch() } }

fn SettledTime.get(self) -> Moment { @time }

fn SettledTime.set(edit self, time: Moment) { @time = time }

const readers_per_turn = 512

pub fn add_task(edit router: http.Router<Text>) {
  router.background(() => {
    mailbox.serve_batches(Settler, readers_per_turn, readers => List.filled(readers.size, settle()))
  })
}

fn settle() -> Moment? {
  now = settled_now(rules.no_caller()) catch _ { return none }
  Settled.set(now)
  now
}
