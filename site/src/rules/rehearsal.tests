import ./practice { Baby }

test "Ada always habituates, and prefers the new picture" (seed: u16) {
  finding = rehearse(Study {}, Practice { baby: :ada, seed }, Clock.now()).finding()
  expect finding.starts_with("Habituated") and finding.ends_with("at the new picture.")
}

test "any study ends, with a reason for each exclusion" (study: Study, baby: Baby, seed: u16) {
  for row in rehearse(study, Practice { baby, seed }, Clock.now()).rows {
    expect row.reason.is_empty() == (row.part is not :excluded)
  }
}
