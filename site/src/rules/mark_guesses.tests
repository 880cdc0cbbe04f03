// The role of the first mark in a text, within a quotation in this style.
fn role_in(text: Str, style: Style) -> Role {
  mark = words.characters(text).first_where(it => is_quotation_mark(it.value))
  role_of(text, mark else panic("it has a mark"), style)
}

test role_in {
  "we’ll", :single        => :plain
  "'em", :single          => :plain
  "‘90s", :single         => :plain
  "fell.”", :single       => :plain
  "‘No", :single          => :opening
  "‘09", :single          => :opening_or_year
  "fell.’", :single       => :closing
  "low’ pay", :single     => :likely_closing
  "workers’,", :single    => :closing_or_word_ending
  "workers’ pay", :single => :word_ending
  "Bros.’ film", :single  => :word_ending
  "“09", :double          => :opening
  "workers” pay", :double => :closing
  "12”,", :double         => :closing_or_word_ending
  "12” pipe", :double     => :word_ending
}
