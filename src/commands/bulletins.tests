// Bulletins that the tests of several commands use.
import crc
import /src/model { time_at }

pub const morning_runs = """
  open Bunny Hill
  closed North Face
  open Lower Meadow
  open Sunrise Bowl
  closed Devils Elbow
  open Timberline Traverse
  open Home Run
  open Ridge
  open Powder Keg
  """

// These were worked out from FORMAT.md, with zlib for the tag and the checksums.
pub const morning_1 = "PS1 42 1/2 2027-01-06T16:00:00Z 98e516f4 -north-face -devils-elbow +bunny-hill +lower-meadow +sunrise-bowl +timberline-traverse +home-run +ridge 27484467\n"
pub const morning_2 = "PS1 42 2/2 2027-01-06T16:00:00Z 98e516f4 +powder-keg e8c4e653\n"

pub const encode_morning = "encode --sequence 42 --expires 2027-01-06T16:00:00Z"

pub const morning_board = """
  bunny-hill           open    bulletin 42 expires 2027-01-06T16:00:00Z
  devils-elbow         closed  bulletin 42 expires 2027-01-06T16:00:00Z
  home-run             open    bulletin 42 expires 2027-01-06T16:00:00Z
  lower-meadow         open    bulletin 42 expires 2027-01-06T16:00:00Z
  north-face           closed  bulletin 42 expires 2027-01-06T16:00:00Z
  powder-keg           open    bulletin 42 expires 2027-01-06T16:00:00Z
  ridge                open    bulletin 42 expires 2027-01-06T16:00:00Z
  sunrise-bowl         open    bulletin 42 expires 2027-01-06T16:00:00Z
  timberline-traverse  open    bulletin 42 expires 2027-01-06T16:00:00Z

  """

// Full bulletins of one part. Each is named for what sets it apart, and then for its number.
pub const all_open_41 = "PS1 41 1/1 2027-01-06T16:00:00Z 1b59c6b5 +ridge +bowl 0aa507a9"

pub const five_runs_42 =
  "PS1 42 1/1 2027-01-06T16:00:00Z 8313a1ad -chute -gully +bowl +glade +ridge a9fc3240"

pub const north_face_open_42 =
  "PS1 42 1/1 2027-01-06T16:00:00Z edd95be2 -chute +bowl +north-face dfda93dd"

pub const chute_bowl_ridge_42 =
  "PS1 42 1/1 2027-01-06T16:00:00Z 63008360 -chute +bowl +ridge 32441d05"

// An update that closes Ridge until noon.
pub const ridge_closed_43 = "PU1 43 1/1 2027-01-06T12:00:00Z 7465f067 -ridge 3386cc4a"

// Makes a line from a part's first fields and its entries, as in "PU1 43 1/2" and "-ridge +bowl".
pub fn line_of(head: Str, until: Int, entries: Str) -> Text {
  body = "{head} {time_at(until)} 00c0ffee {entries}"
  "{body} {crc.crc32(0, body).hex(8)}\n"
}
