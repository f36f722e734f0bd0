// Bulletins that the tests of several commands use.
import crc
import /src/model { time_at }

pub const morning_runs = """
  open Bunny Hill
  closed North Face
  open Lower Meadow
  open Sunrise Bowl
  closed Devils Elbow
  open Timberline Traverse
  open Home Run
  open Ridge
  open Powder Keg
  """

// These were worked out from FORMAT.md, with zlib for the tag and the checksums.
pub const morning_1 = "PS1 42 1/2 2027-01-06T16:00:00Z 98e516f4 -north-face -devils-elbow +bunny-hill +lower-meadow +sunrise-bowl +timberline-traverse +home-run +ridge 27484467\n"
pub const morning_2 = "PS1 42 2/2 2027-01-06T16:00:00Z 98e516f4 +powder-keg e8c4e653\n"

pub const encode_morning = "encode --sequence 42 --expires 2027-01-06T16:00:00Z"

pub const morning_board = """
  bunny-hill           open    bulletin 42 expires 2027-01-06T16:00:00Z
  devils-elbow         closed  bulletin 42 expires 2027-01-06T16:00:00Z
  home-run             open    bulletin 42 expires 2027-01-06T16:00:00Z
  lower-meadow         open    bulletin 42 expires 2027-01-06T16:00:00Z
  north-face           closed  bulletin 42 expires 2027-01-06T16:00:00Z
  powder-keg           open    bulletin 42 expires 2027-01-06T16:00:00Z
  ridge                open    bulletin 42 expires 2027-01-06T16:00:00Z
  sunrise-bowl         open    bulletin 42 expires 2027-01-06T16:00:00Z
  timberline-traverse  open    bulletin 42 expires 2027-01-06T16:00:00Z

  """

// Bulletin 41 opens Ridge and Bowl. Bulletin 42 closes Ridge, and is sent in one part or in two.
pub const all_of_41 = "PS1 41 1/1 2027-01-06T16:00:00Z 1b59c6b5 +ridge +bowl 0aa507a9"
pub const all_of_42 = "PS1 42 1/1 2027-01-06T16:00:00Z f4646355 -ridge +bowl a530b7f7"
pub const first_of_42 = "PS1 42 1/2 2027-01-06T16:00:00Z f4646355 -ridge 2973a79d"
pub const second_of_42 = "PS1 42 2/2 2027-01-06T16:00:00Z f4646355 +bowl 5b762f56"

// Bulletin 42 closes Chute and Gully, and opens the rest. Updates follow it.
pub const full_42 =
  "PS1 42 1/1 2027-01-06T16:00:00Z 8313a1ad -chute -gully +bowl +glade +ridge a9fc3240"

pub const ridge_closed_43 = "PU1 43 1/1 2027-01-06T12:00:00Z 7465f067 -ridge 3386cc4a"
pub const meadow_opened_45 = "PU1 45 1/1 2027-01-06T16:00:00Z 5416548d +meadow 52a7c477"

pub const short_42 = "PS1 42 1/1 2027-01-06T16:00:00Z edd95be2 -chute +bowl +north-face dfda93dd"

pub const bowl_open_42 = "PS1 42 1/1 2027-01-06T16:00:00Z 63008360 -chute +bowl +ridge 32441d05"

// Makes a line from a part's first fields and its entries, as in "PU1 43 1/2" and "-ridge +bowl".
pub fn line_of(head: Str, until: Int, entries: Str) -> Text {
  body = "{head} {time_at(until)} 00c0ffee {entries}"
  "{body} {crc.crc32(0, body).hex(8)}\n"
}
