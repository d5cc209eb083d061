// Returns what a call is refused with, as a user would read it.
pub fn message_of<T, E: Shown>(call: fn() -> T fails E) -> Text {
  _ = call() catch e { return "{e}" }
  "it's accepted"
}
