// The spa as this browser has saved it, and every change that the receptionist can make.
import locale
import storage
import ./clock
import ./rules/booking { GuestId }
import ./rules/guest { Guest }
import ./rules/spa { Spa }
import ./sample { sample_spa }

live store = storage.slot("spa", Spa())

pub live spa = @store.value

pub data Entry { key id: GuestId, guest: Guest }

// All the guests in order of name, and then just those who haven't left.
pub live register = by_name(@spa)
pub live current = @register.filter(entry => entry.guest.stay.last_day() >= clock.now.day)

fn by_name(spa: Spa) -> List<Entry> {
  var entries = spa.guests.map((id, guest) => Entry { id, guest })
  locale.sort_by(edit entries, entry => entry.guest.name)
  entries
}

task welcome {
  if @store.found is none and not @store.is_unreadable { @store.set(sample_spa(clock.now)) }
}
