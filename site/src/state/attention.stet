// What the checker is looking at. None of this is saved.
import ../rules/origins { SourceId }
import ../rules/story { FactId }
import ./desk

var chosen_fact: FactId? = none
var chosen_source: SourceId? = none

pub live finding = desk.findings.first_where(it => it.fact.id == @chosen_fact)
pub live source = desk.story.sources.first_where(it => it.id == @chosen_source)

pub fn open_fact(id: FactId) { @chosen_fact = id }

pub fn open_source(id: SourceId) { @chosen_source = id }

pub fn close_source() { @chosen_source = none }
