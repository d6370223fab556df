// What owners are told.
import json { Json }
import shlex

pub type Event = warning | called_off | parked | resumed | not_resumed

pub data Notice is Json { to: Text, session: Text, event: Event, text: Text }

// Why a plan was called off.
pub table Obstacle | reason: Str {
  waiter_gone      | "the colleague is no longer waiting"
  not_needed       | "its licenses are no longer needed"
  not_enough       | "the plan would no longer free enough"
  overtaken        | "someone else would be served first, and some of the licenses would go unused"
  activity         | "a session in the plan was used"
  session_gone     | "a session in the plan is no longer running"
  objection        | "an owner objected"
  not_warned       | "an owner couldn't be warned"
  not_checked      | "the sessions couldn't be checked again"
  not_saved        | "a session in the plan couldn't save"
  not_reserved     | "the licenses couldn't be reserved"
  not_released     | "a session in the plan didn't give up its licenses"
  ended            | "the plan has ended already"
  interrupted      | "the reclaimer was interrupted"
}

// Owners paste these into a shell, and a session's id may be any text.
fn command(verb: Str, session: Str) -> Text {
  end_of_options = if session.starts_with("-") { "-- " } else { "" }
  "reclaimer {verb} {end_of_options}{shlex.quote(session)}"
}

fn in_words(wait: Duration) -> Text {
  if wait.ms() % 60_000 == 0 {
    (wait.ms() / 60_000).with_noun("minute", "minutes")
  } else {
    "{wait}"
  }
}

pub fn warning(to: Str, session: Str, waiter: Str, wait: Duration) -> Notice {
  text = "Your session {session} is idle, and {waiter} is waiting for its licenses. "
    + "It will be saved and parked in {in_words(wait)}, "
    + "unless you use it or run: {command("keep", session)} "
    + "(or, to have it parked sooner: {command("agree", session)})"
  Notice { to, session, event: :warning, text }
}

pub fn called_off(to: Str, session: Str, obstacle: Obstacle) -> Notice {
  text = "Your session {session} won't be parked after all: {obstacle.reason}."
  Notice { to, session, event: :called_off, text }
}

pub fn undone(to: Str, session: Str, obstacle: Obstacle) -> Notice {
  text = "Parking your session {session} was called off: {obstacle.reason}. "
    + "If it has let go already, it will be resumed as soon as its licenses are free."
  Notice { to, session, event: :called_off, text }
}

pub fn parked(to: Str, session: Str, checkpoint: Str) -> Notice {
  text = "Your session {session} was saved as {checkpoint} and parked. "
    + "To get it back, run: {command("resume", session)}"
  Notice { to, session, event: :parked, text }
}

pub fn resumed(to: Str, session: Str) -> Notice {
  Notice { to, session, event: :resumed, text: "Your session {session} is running again." }
}

// The next three messages all have the event `not_resumed`.
pub fn try_failed(to: Str, session: Str, checkpoint: Str) -> Notice {
  text = "The tool was asked to restore your session {session}, which was saved as {checkpoint}, "
    + "but hasn't done so. It will be asked again, though other sessions may go first, "
    + "and nobody will be parked for it. To ask again, run: {command("resume", session)}"
  Notice { to, session, event: :not_resumed, text }
}

pub fn cannot_restore(to: Str, session: Str, checkpoint: Str) -> Notice {
  text = "The tool couldn't restore your session {session}, which was saved as {checkpoint}, "
    + "and nobody will be parked for it. To try again, run: {command("resume", session)}"
  Notice { to, session, event: :not_resumed, text }
}

pub fn fell_back(to: Str, session: Str, checkpoint: Str) -> Notice {
  text = "Your session {session} seemed to be running, but the tools now list it as parked. "
    + "It was saved as {checkpoint}, which has no work that you've done since. "
    + "To restore it from that, run: {command("resume", session)}"
  Notice { to, session, event: :not_resumed, text }
}

expect command("keep", "s1") == "reclaimer keep s1"
expect command("keep", "-a; rm b") == "reclaimer keep -- '-a; rm b'"
