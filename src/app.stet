// The state of the interface. Each page keeps its own in src/pages/.
import ./flock { Flock }
import ./pages/find_page { FindPage }

pub type App { pub page: FindPage }

pub fn App.new(station: Flock) -> App { App { page: FindPage(station) } }
