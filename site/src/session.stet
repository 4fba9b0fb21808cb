// The layout that's being worked on, and all that follows from it.
import ./rules/examples { Example }
import ./rules/statement { statement_of }
import ./rules/survey { survey }

pub var layout = Example.township.layout()

pub live parcels = survey(@layout)
pub live statement = statement_of(@layout, @parcels)
