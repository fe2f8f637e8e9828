// A small production that the tests share.
import ./production { Production }

pub const production_json = """
  \{"name": "Night Ferry", "copies": 2, "drives": [
    \{"name": "RAID", "folders": ["/raid", "/edit"], "mb_per_second": 100},
    \{"name": "Shuttle", "folders": ["/shuttle"], "mb_per_second": 100},
    \{"name": "Tape", "folders": ["/tape"], "mb_per_second": 50}
  ]}
  """

pub fn night_ferry() -> Production {
  Production.parse(production_json) catch e { panic("the sample is invalid: {e.reason}") }
}
