// An outline, and where its writer is in it.
import ./outline { Outline }
import ./places { Place }

// Only the rows beneath `zoom` are shown.
pub data Editor { outline: Outline, zoom: Place = Place {} }
