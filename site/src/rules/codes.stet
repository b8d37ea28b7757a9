// Participant codes. Two babies of a study mustn't share one, or stacked CSV files would merge
// them.
import unicode { name_key }

// The code that a real session has in its study.
pub data Enrollment { study_name: Text, code: Text }

// Neither capitals nor spaces at either end tell two codes, or two studies, apart.
pub fn is_in_use(wanted: Enrollment, saved: [Enrollment]) -> Bool {
  (study_name, code) = (name_key(wanted.study_name), name_key(wanted.code))
  saved.any(other => name_key(other.code) == code and name_key(other.study_name) == study_name)
}

pub fn first_unused(used: [Text]) -> Text {
  claim every code in used { name_key(code) != name_key(result) }

  keys = Set.of(used.map(code => name_key(code)))
  var number = 1
  loop {
    code = "P{number.zero_pad(2)}"
    if not keys.has(name_key(code)) { return code }
    number += 1
  }
}

expect first_unused([]) == "P01" and first_unused(["P04", " p01", "P02"]) == "P03"

test "only capitals and outer spaces are ignored" {
  saved = [Enrollment { study_name: "Faces", code: "Éa 1" }]
  expect is_in_use(Enrollment { study_name: "faces ", code: " éA 1 " }, saved)
  expect not is_in_use(Enrollment { study_name: "Faces", code: "Éa1" }, saved)
  expect not is_in_use(Enrollment { study_name: "Faces 2", code: "Éa 1" }, saved)
}
