// A small valley that several modules' tests share. Its flood is on 1 January 1970, in UTC.
import zone { Zone }
import ./board { Board, CarriedOver }
import ./flood { Estimate }
import ./reports { Reports }
import ./valley { Valley }

pub const map = """
  village Crag
  village Ash
  village Birch
  shelter Hall
  gauge Weir, stale after 30 min, assume 0.1 m/h
  road Ford, from Ash, to Hall, 10 min, under at 3 m, on Weir, delay 0 min
  road Mill Lane, from Birch, to Ash, 5 min, under at 2 m, on Weir, delay 20 min
  road Causeway, from Birch, to Hall, 25 min, under at 2.5 m, on Weir, delay 0 min
  road Ridge, from Crag, to Hall, 50 min
  """

pub const crag = 0
pub const ash = 1
pub const birch = 2
pub const hall = 3

pub const ford = 0
pub const mill_lane = 1
pub const causeway = 2
pub const ridge = 3

// A metre an hour. Mill Lane goes under at 01:20, the Causeway at 01:30 and the Ford at 02:00.
pub const rising = "1970-01-01 00:00, Weir, 1\n1970-01-01 00:30, Weir, 1.5\n"

pub fn read(text: Str) -> Reports { Reports.parse(text, Valley.parse(map), Zone.new_utc()) }

pub fn board_at(minute: Int, text: Str = rising) -> Board {
  blank = CarriedOver { estimates: List.filled(4, Estimate {}) }
  Board.new(Valley.parse(map), read(text), blank, minute * 60)
}

// A still smaller valley, for drills on 7 January 2027.
pub const two_villages = """
  shelter S
  village Ash
  village Elm
  gauge G, stale after 30 min, assume 0.2 m/h
  road Ford, from Ash, to S, 10 min, under at 2.50 m, on G, delay 0 min
  road Lane, from Elm, to S, 10 min
  """

// The Ford goes under at 15:15.
pub const afternoon = "2027-01-07 13:45, G, 1.90\n2027-01-07 14:00, G, 2.00\n"

// More people than either shelter holds. In the afternoon, the Bridge goes under at 15:00.
pub const two_shelters = """
  shelter Hall, holds 150
  shelter School, holds 200
  village Ash, 120 people
  village Elm, 80 people
  village Oak, 130 people
  gauge G, stale after 30 min, assume 0.2 m/h
  road Ford, from Ash, to Hall, 10 min, under at 2.50 m, on G, delay 0 min
  road Lane, from Elm, to Hall, 15 min, under at 2.70 m, on G, delay 0 min
  road Hill, from Oak, to Hall, 5 min
  road Bridge, from Hall, to School, 20 min, under at 2.40 m, on G, delay 0 min
  """

// In the afternoon, the Ford goes under at 15:15, the Lane at 15:45 and the Bridge at 16:00.
pub const slow_to_gather = """
  shelter Hall
  shelter School
  village Ash, gathers in 10 min
  village Elm, 80 people, gathers in 45 min
  village Oak, gathers in 30 min
  village Yew
  gauge G, stale after 30 min, assume 0.2 m/h
  road Ford, from Ash, to Hall, 10 min, under at 2.50 m, on G, delay 0 min
  road Lane, from Elm, to Hall, 15 min, under at 2.70 m, on G, delay 0 min
  road Hill, from Oak, to Hall, 5 min
  road Track, from Yew, to Elm, 5 min
  road Bridge, from Hall, to School, 20 min, under at 2.80 m, on G, delay 0 min
  """

// The example in README.md, whose drill begins at 14:00.
pub const example_map: Str = embed "../example/map.txt"
pub const example_reports: Str = embed "../example/reports.txt"
