import ./helpers { graft_crabs }

pub fn graft_vacancy(vacancy: Vacancy, twin: Vacancy) -> Vacancy {
  Vacancy { ..vacancy, crabs: graft_crabs(vacancy.crabs, twin.crabs) }
}
