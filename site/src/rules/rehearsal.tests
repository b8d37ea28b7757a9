import ./practice { Baby }
import ./study { Role }

test "Ada always habituates, and prefers her favorite" (seed: u16, favorite: Role) {
  finding = rehearse(Study {}, Practice { baby: :ada, seed, favorite }, Clock.now()).finding()
  expect finding.starts_with("Habituated")
    and finding.ends_with("at the {favorite.label.lower_ascii()} picture.")
}

test "any study ends, with a reason for each exclusion" (study: Study, baby: Baby, seed: u16) {
  for row in rehearse(study, Practice { baby, seed }, Clock.now()).rows {
    expect row.reason.is_empty() == (row.part is not :excluded)
  }
}
