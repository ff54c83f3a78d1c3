// The sample week, which a first visit starts with and which can be asked for later.
import widgets/toasts
import ./clock
import ./messages
import ./rules/spa { Spa }
import ./sample { sample_spa }
import ./store

task greet {
  if not store.open() { return }
  sample = sample_week() else return
  store.save(spa => spa = sample)
  messages.announce(
    "These guests are made up. The ⋯ menu clears the board for your own.",
    duration: 9s,
  )
}

// The clock is read afresh, so that a date that has just been corrected counts.
pub fn sample_week() -> Spa? {
  sample_spa(clock.read_clock()) catch _ {
    toasts.show(
      "The sample week can't be made for today. Check this device's date.",
      kind: :error,
      duration: 9s,
    )
    return none
  }
}
