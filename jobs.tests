import ./samples { survey, tamping }

test "it's enough for one job to rule out the other" {
  expect survey("a", 60).contested_section(tamping("b", 60)) == "pier"
  expect tamping("b", 60).contested_section(survey("a", 60)) == "pier"
  expect survey("a", 60).contested_section(survey("b", 60)) is none
}

test "incompatible jobs only contest the sections that both need" {
  wide = Job { ..tamping("b", 60), sections: ["dunes", "cliff"] }
  expect wide.contested_section(survey("a", 60)) is none
  expect wide.contested_section(Job { ..survey("a", 60), sections: ["pier", "cliff"] }) == "cliff"
}

test "a job can rule out its own activity" {
  alone = Job { ..survey("a", 60), incompatible: ["survey"] }
  expect alone.contested_section(survey("b", 60)) == "pier"
}

test "urgency goes by deadline, then by length, then by id" {
  jobs = [survey("b", 60), survey("a", 60), survey("c", 90), Job { ..survey("d", 5), deadline: 99 }]
  expect by_urgency(jobs).map(job => job.id) == ["d", "c", "a", "b"]
}
