// The page that's open, and those that led to it. Each page keeps its own state in src/pages/.
import ./flock { Flock }
import ./pages/animal_page { AnimalPage }
import ./pages/find_page { FindPage }
import ./pedigree { Id }

pub type Page = find(FindPage) | animal(AnimalPage)

// What a page can lead to.
pub type Link = find | animal(Id)

pub type App { pub page: Page, pub readonly earlier: List<Page> = [] }

pub fn App.new(station: Flock) -> App { App { page: :find(FindPage(station)) } }

pub fn App.open(edit self, station: Flock, link: Link) {
  page: Page = match link {
    :find => :find(FindPage(station))
    :animal(id) => :animal(AnimalPage(station, id))
  }

  @earlier.push(replace(edit @page, page))
}

pub fn App.go_back(edit self) {
  if @earlier.pop() is some(page) { @page = page }
}
