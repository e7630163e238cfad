// Laws that span several calls or modules. The package's users can't import this file.
import ./core/slots { Handle, Slots }

pub type SlotChange = acquire | release(Handle)

// Once a handle is released it refers to nothing, whatever is acquired or released later.
pub fn release_then_change(edit pool: Slots, handle: Handle, changes: [SlotChange]) {
  require pool.has(handle)

  claim not pool.has(handle)

  pool.release(handle.slot)
  for change in changes {
    invariant not pool.has(handle) and handle.serial <= pool.issued

    match change {
      :acquire => _ = pool.acquire()
      :release(other) => if pool.has(other) { pool.release(other.slot) }
    }
  }
}
