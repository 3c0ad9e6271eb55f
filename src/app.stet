// The page that's open, and those that led to it. Each page keeps its own state in src/pages/.
import ./chance { Percent }
import ./flock { Flock }
import ./groups { Group }
import ./pages/animal_page { AnimalPage }
import ./pages/find_page { FindPage }
import ./pages/groups_page { GroupsPage }
import ./pages/mob_page { MobPage }
import ./pages/pairing_page { PairingPage }
import ./pages/plan_page { PlanPage }
import ./pages/ram_page { RamPage }
import ./pages/ranking_page { RankingPage }
import ./pages/widgets { TagWidths }
import ./pedigree { Id }
import ./plan { MobId }
import ./ranking { Pairing }
import ./working_plan { Unsaved, WorkingPlan }

// The inbreeding of a lamb whose parents are first cousins.
pub const default_limit: Percent = 6.25

pub type Page =
  | find(FindPage)
  | animal(AnimalPage)
  | groups(GroupsPage)
  | ranking(RankingPage)
  | ram(RamPage)
  | pairing(PairingPage)
  | plan(PlanPage)
  | mob(MobPage)

// What a page can lead to.
pub type Link =
  | find
  | animal(Id)
  | groups
  | ranking(Group)
  | mob_ranking(MobId)
  | ram(Id, Group)
  | pairing(Id, Pairing)
  | plan
  | mob(MobId)

pub data LimitForm { typed: Text = "", was_refused: Bool = false }

pub type App {
  pub page: Page,
  pub readonly earlier: List<Page> = [],
  pub plan: WorkingPlan,
  pub readonly tag_widths: TagWidths,
  // This is open while the manager is typing a new limit.
  pub limit_form: LimitForm? = none,
  // This is set while the manager is being asked whether to quit without saving.
  pub quit_question: Unsaved? = none,
}

pub fn App.new(station: Flock, take plan: WorkingPlan) -> App {
  App { page: :find(FindPage(station)), plan, tag_widths: TagWidths(station) }
}

pub fn App.open(edit self, station: Flock, link: Link) {
  page: Page = match link {
    :find => :find(FindPage(station))
    :animal(id) => :animal(AnimalPage(station, id))
    :groups => :groups(GroupsPage(@plan.mating))
    :ranking(group) => :ranking(RankingPage(station, group, @plan.limit))
    :mob_ranking(mob) =>
      :ranking(RankingPage(station, @plan.mating.mobs[mob].group(), @plan.limit, mob))
    :ram(ram, group) => :ram(RamPage(station, ram, group))
    :pairing(ram, pairing) => :pairing(PairingPage(station, ram, pairing))
    :plan => :plan(PlanPage(station))
    :mob(mob) => :mob(MobPage(mob))
  }

  @earlier.push(replace(edit @page, page))
}

pub fn App.go_back(edit self) {
  if @earlier.pop() is some(page) { @page = page }
}
