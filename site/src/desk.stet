// The spa as this browser has saved it, and every change that the receptionist can make.
import storage
import ./clock
import ./rules/spa { Spa }
import ./sample { sample_spa }

live store = storage.slot("spa", Spa())

pub live spa = @store.value

task welcome {
  if @store.found is none and not @store.is_unreadable { @store.set(sample_spa(clock.now)) }
}
