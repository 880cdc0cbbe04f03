// What the checker is looking at. None of this is saved.
import ../rules/story { FactId }
import ./desk

var chosen_fact: FactId? = none

pub live finding = desk.findings.first_where(it => it.fact.id == @chosen_fact)

pub fn open_fact(id: FactId) { @chosen_fact = id }
