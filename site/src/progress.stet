// The medals, which are kept in the browser.
import storage
import ./medals { Medal, Medals }
import ./shapes { Shape }

live saved = storage.slot("one-straight-snip", Medals {})

pub live earned = @saved.value

pub fn award(shape: Shape, medal: Medal) { @saved.change(it => it.award(shape, medal)) }
