// Plan files for other tests to use, with the stations in src/flocks.tests.
import ./chance { Percent }
import ./flock { Flock }
import ./outcome { Outcome }
import ./plan { Plan }
import ./plan_csv

// Returns the file that would be saved for this plan.
pub fn of(station: Flock, mating: Plan, limit: Percent = 6.25) -> Text {
  plan_csv.write(plan_csv.rows_for(station, Outcome(station, mating, limit)))
}

pub const header = "tag,action,from,to\n"

// These are for `two_mobs_rows`. With E1 drafted, the sheet is up to date at the starting limit.
pub const two_joins = header + "R1,join,Rams,Flat\nR2,join,Rams,Hill\n"
pub const e1_drafted = two_joins + "E1,draft,Flat,Hill\n"

pub const three_mobs_sheet = """
  tag,action,from,to
  R1,join,Rams,Flat
  R2,join,Rams,Hill
  R3,join,Rams,Top
  E1,draft,Flat,Hill
  E2,draft,Flat,Top
  E4,draft,Hill,Flat
  E6,draft,Top,Hill

  """

pub const four_joins = """
  tag,action,from,to
  R1,join,Rams,Flat
  R2,join,Rams,Hill
  R3,join,Rams,River
  R4,join,Rams,Top

  """

pub const four_mobs_drafts = """
  F1,draft,Flat,Hill
  F2,draft,Flat,Hill
  F3,draft,Flat,River
  F4,draft,Flat,Hill
  F5,draft,Flat,River
  F6,draft,Flat,Hill

  """

pub const h2_removed = "H2,remove,Hill,\n"
pub const four_mobs_sheet = four_joins + four_mobs_drafts + h2_removed
