// The notebook, as it's saved in the browser. Every change to it goes through this file.
import storage
import ./example

live saved = storage.slot("notebook", example.sample, area: :unsent)

pub live book = @saved.value
