// The parts that several modules' tests build quotations from.

pub table MarkStyle | open: Str | close: Str {
  curly             | "“"       | "”"
  straight          | "\""      | "\""
  curly_single      | "‘"       | "’"
  straight_single   | "'"       | "'"
  low               | "„"       | "“"
  angled            | "«"       | "»"
  inward            | "»"       | "«"
}

// How a piece breaks off and how the next one resumes, with a # for the quotation mark.
pub table Pause | breaks_off: Str | resumes: Str {
  comma_inside  | ",# "           | ", #"
  comma_outside | "#, "           | ",\u{a0}#"
  dash_inside   | "—# "           | " #—"
  dash_outside  | "#—"            | "—#"
  en_dash       | "# – "          | " – #"
  two_hyphens   | "#--"           | "--#"
  spaced_hyphen | "# - "          | " - #"
}

pub table Spoken | words: Str {
  lowercase      | "we will go"
  pronoun        | "I doubt it"
  person         | "Tom left"
  figure         | "40 jobs"
  other_figure   | "400 jobs"
  thousands      | "40,000 jobs"
  year_and_verb  | "40 people died"
  money          | "$5"
  bracketed      | "[T]hey won"
  two_sentences  | "it fell. We ran away"
}

pub table Attribution | words: Str {
  plain               | "she said"
  named               | "Ann told me"
  with_commas         | "said Ames, the mayor"
  with_initial        | "J. Ames said"
  with_title          | "Dr. Ames said"
  with_rank           | "said Lt. Col. Ames"
  with_aside          | "he said (Mrs. Ames nodded)"
}

pub data Interruption { before: Pause, attribution: Attribution, after: Pause, rest: Spoken }
pub type Interruptions = List<Interruption> where 1 <= it.size <= 3
