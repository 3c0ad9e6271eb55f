// The example in README.md, which has to change if these do.
import ./main { file_text, last_screen, run_with }
import ./screens { squeezed }

with main

const sample_records: [u8] = embed "../examples/station.csv"

const to_ranking = "g\r"
const to_pairing = "{to_ranking}\x1b[F\r\r"

fn run_example(keys: Str, later: Str? = none) -> u8 {
  run_as_written()
  Fs.files["flock.csv"] = copy sample_records
  Env.arguments = ["flock.csv", "--plan", "plan.csv"]
  run_with(keys, later)
}

test "the example ranks the rams" {
  _ = run_example(to_ranking)
  expect last_screen().contains(squeezed("""
    Rams for Home Paddock (6 ewes)
    Ranked by their lambs' average inbreeding. Flagged: 6 of 7
    Ewes with an unknown parent or grandparent: 1
    #   Ram     Average   Worst Flag                   Gaps
    1   W25-024  1.042%  6.250%                        5 of 6 unknown
    2   K24-011  5.144% 15.040% OVER LIMIT with 1 ewe  1 of 6 unknown
    3   B23-017  5.209% 15.235% OVER LIMIT with 2 ewes
    4   W25-008  5.632% 10.059% OVER LIMIT with 3 ewes
    5   K24-005  7.813% 27.051% OVER LIMIT with 2 ewes
    6   B23-021 12.712% 20.704% OVER LIMIT with 5 ewes
    7   N104    23.731% 41.407% OVER LIMIT with 6 ewes
    """))
}

test "the example opens a pairing" {
  _ = run_example(to_pairing)
  expect last_screen().contains(squeezed("""
    N104 with W25-019
    Lamb's inbreeding: 41.407%, OVER LIMIT
    Shared ancestor Sex Born     Adds  Own inbreeding
    N104            ram 2022  37.500%          0.000%
    G19-026         ewe 2019   3.125%          0.000%
    W17-029         ram 2017   0.782%          0.000%
    """))
}

test "the example saves a sheet" {
  expect run_example("{to_pairing}msw", later: "q") == 0
  expect last_screen().contains(squeezed("""
    Mating plan, after drafting
    Rams placed: 3 of 7
    Mob                                     Rams Ewes Per ram In Out Held Average
    Home Paddock                               1    5     5.0  0   1    0  3.165%
    River Flat                                 1   13    13.0  4   0    0  2.164%
    Top Block                                  1    6     6.0  0   3    0  2.564%
    Saved the plan in plan.csv
    """))
  expect file_text("plan.csv") == """
    tag,action,from,to
    K24-011,join,Ram Paddock,Home Paddock
    W25-024,join,Ram Paddock,River Flat
    W25-008,join,Ram Paddock,Top Block
    W25-013,draft,Home Paddock,River Flat
    B23-018,draft,Top Block,River Flat
    B23-013,draft,Top Block,River Flat
    N102,draft,Top Block,River Flat

    """
}
