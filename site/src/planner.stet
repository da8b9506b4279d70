// The plan that's open, which is saved in the browser after every change.
import storage
import ./example

live store = storage.slot("plan", example.crowded_tower())

pub live plan = @store.value
