// The kinds of punctuation that the page knows. Several quotation marks open in one language and
// close in another, so a job that needs a mark's direction lists fewer than all of them.
import unicode

pub fn is_quotation_mark(c: Char) -> Bool {
  c is '"' | '\'' | '“' | '”' | '‘' | '’' | '„' | '«' | '»' | '「' | '」'
}

// All that may be around a word without changing it, as in (Dr. or Inc.”
pub fn encloses(c: Char) -> Bool { is_quotation_mark(c) or c is '(' | ')' | '[' | ']' }

// The usual opening marks, with which each paragraph of a long speech begins. At any other, such as
// » or 「, an open quotation runs on, and that only holds a claim back.
pub fn may_resume_speech(c: Char) -> Bool { c is '"' | '\'' | '“' | '‘' | '„' | '«' }

// The usual closing marks, which may come after a sentence's stop. With any other there, such as “
// or ], the sentence runs on within its line, and that only makes more edits count.
pub fn may_follow_stop(c: Char) -> Bool { c is '"' | '\'' | '”' | '’' | '»' | ')' }

// The closing punctuation of other scripts, which never marks an abbreviation.
pub fn is_certain_stop(c: Char) -> Bool { c is '。' | '？' | '！' | '؟' | '।' }

// Hyphens count too, since they're typed for dashes.
pub fn is_dash(c: Char) -> Bool { unicode.category(c) == :dash_punctuation }
