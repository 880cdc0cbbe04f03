# Reviews

## 2027-01-08, of dc08e70

I read the rules, the state and the views, and drove the built page in Chromium. I tried about 55 quotations with odd marks and characters, drafts that move or repeat text, copying with clashing records, Undo, reloading, two tabs, a full storage with saving and opening its file, a phone's width, and sources of up to 170,000 words. I also ran 30,000 random sessions of changes and drafts through the rules, and none panicked or saved a story that couldn't be read. No proved claim was false. Everything below was seen on the page.

### Bugs, worst first

**1. Swapping two paragraphs swaps their claims' evidence, and a contradicted sentence is shown as Cleared.** The article is:

> Bell was arrested in May. He pleaded guilty.
>
> Cole was arrested in June. He pleaded guilty.

Add a source, "Bell pleaded guilty. Cole pleaded not guilty." Underline Bell's "He pleaded guilty.", support it with the source's first sentence, and tick One is enough. Underline Cole's, and link the second sentence as a contradiction. Then paste a draft with the two paragraphs in the other order.

- **Right:** each claim stays with its paragraph, so Cole's is Contradicted. Failing that, neither is Cleared. SPEC.md says that a claim with an unanswered contradiction is never shown as cleared, and README.md that a claim that lands elsewhere is held back as Reworded.
- **Seen:** nothing is asked, and nothing is Reworded. Cole's "He pleaded guilty." is Cleared, in the markup and on the query sheet, and Bell's has the contradiction about Cole. The same happens if the paragraphs' first sentences are quite unlike each other.

**2. Moving an unchanged paragraph cuts its claim, if the claim's words also come elsewhere.** That's the last ticket's case, of a fact that comes again in a caption or a pull quote. Add this last paragraph to the example: "Photo: The town beach was not closed once last summer." Underline it from "The", copy claim 6's excerpts to it, and answer its contradiction. Then paste a draft that only moves that paragraph to the top.

- **Right:** all eight claims are kept, since no sentence was cut or edited. README.md says that underlines follow their words, and only warns of this for an edited claim.
- **Seen:** "This draft cuts 1 claim", with only Keep editing and Save anyway. Saving loses the caption's claim, with its excerpts and its answer. So the draft can't be taken without losing work.
- If the caption goes just before claim 6's paragraph instead, its claim is cut too, and claim 6 jumps to the caption. The sentence in the text is left with no claim.
- The other copy needn't be underlined, or even be a whole word. Take the paragraphs "Bell is 54.", "Forty people lost their jobs, and the town never got over it." and "It opened in 1954." Underline "54", and move the first paragraph to the end. The claim is cut.

**3. Words that are selected by dragging can hardly be read.** In the light theme, drag across words of the article or a source.

- **Right:** they stay readable, as they do when they're picked by a click or the keys.
- **Seen:** they turn white on pale blue, #fff on #cfe0fb.

**4. A panic, on a word with two signs inside it.** The article is "He was a C++11 fan." Set aside "He was a C", and press Right in the article five times.

- **Right:** the first + is selected.
- **Seen:** "Something went wrong.", and the article reads "He was a C+". It's whole again two presses later, and nothing is lost.

### For the owner to decide

README.md or a claim allows each of these, but they could hurt.

- **A copy can clear what the other claim's evidence doesn't.**
  - "The cannery shut in 2010." is Cleared by copying claim 1, which says 2009.
  - Change claim 1 to 1999 in a draft, so that it's Reworded. A caption that says 1999 is Cleared by copying it, and the page doesn't say that the excerpts were linked to other words.
  - If the open claim has claim 6's contradiction as support, copying claim 6 makes it Cleared. A passing notice mentions the clash, and claim 6 is still Contradicted.
  - If claim 3's four excerpts were linked by hand, a copy says "Nothing is new" and brings no record of who repeats whom. The one press release stays Cleared as three origins.
- **A copy can take away every origin.** If Ann repeats Bob for the open claim, and Bob repeats Ann for the other, the copy isn't refused. It makes a circle, and Cleared becomes Unconfirmed.
- **These misquotations are Cleared:**

  | The article | The excerpt |
  |-|-|
  | “I did” (he paused) “take it.” | I did not take it |
  | “I did,” he said; “take it.” (or with nothing after "said") | I did not take it |
  | “Will I go?” she asked. “Never.” | Never mind that. Will I go? Yes. |
  | ‘The (workers)’ pay never came.’ | The workers were paid |
  | “Toxic,” | "non-" at a line's end, then "toxic" |
  | “Safe for swimming,” | "unsafe for swimming", with a zero-width space after "un" |
  | “The wall is 6' high,” | The wall is 6" high |
  | “We lost 10,” | We lost 10 000 jobs |
  | “We need 1,” | We need 1½ tons |
  | “안전하다,” (it's safe) | 불안전하다 (it's unsafe) |
  | “２０人,” | １２０人 |
  | “Great job 👍,” | Great job 👎 |

- **Nothing is compared,** so any excerpt clears it, for a block quotation, for '40 jobs', or for words in ＂ ＂, ’ ’ or typewriter marks (two backticks and two apostrophes).
- **These edits leave a claim Cleared, and ask nothing:** a new speaker in “Did we swim?” Bell asked, with only the quotation underlined; "Calif." to "Ariz." before an underlined "Senate passed it."; and "Correction: it did not." added to a source just after the excerpt.
- **A wholly different article, pasted as a draft, asks nothing.** All ten claims of a 6,000-word article were carried onto the unrelated text.
- **"Four million people died." can be set aside with no reason,** and the article is then Fully checked, under the headline "Mayor stole $9 million".
- **Whole documents as excerpts make typing slow.** With three sources linked whole to one claim, each key in its note takes about 0.8 s at 5,000 words each, and 13 s at 20,000.
- **A copy's notice covers Supports and Contradicts it,** in a wide window, until it times out or is closed.

## 2027-01-08, a second review, of 1b675bc

The code is the same as above, so I looked where that review didn't, on the built page in Chromium. I tried search, the question about shared words, the keys in a source, what the query sheet tells the writer, printing, double clicks, Undo under a dialog, damaged files and storage, a second tab during a question, a touch screen, control characters, right-to-left text, and 22 more quotations. A 9,000-word article with 200 claims and a 15,000-word source took under 3 s at each step, even with either in one paragraph. About 9,800 random clicks, drags, keys and drafts on odd text gave no panic. The 169 tests that can run as JavaScript pass that way too. No proved claim was false.

### Bugs, worst first

**1. One report under two names counts as two origins, and nothing is asked.** The article is "The plant closed in 2009." Add two sources, Courier and Gazette, each with this text:

> TERN HARBOR (Wire) — The county said on Monday that it would not reopen the inquiry into the cannery. The plant closed in 2009. Forty people lost their jobs, and the town has never got over it.

Underline the article's sentence. Click the same sentence in each source, and link it as support.

- **Right:** the page asks whether one repeats the other. README.md says that it does "if two origins share eight words in a row", and these share every word. Finding this is the first aim in SPEC.md.
- **Seen:** "2 sources, 2 independent origins", with no question. The claim is Cleared, and the article Fully checked. If only the linked excerpts were meant to be compared, README.md doesn't say so.

**2. Search finds nothing if the words lie on both sides of a line break,** as they often do in text from a PDF or an e-mail. Start a new article, add this source, and search for "beach was closed", or "beach closed":

    The town beach was
    closed for three days in August.

- **Right:** the sentence is found, since the source has those very words. A checker who is told that it doesn't will miss a contradiction.
- **Seen:** "0 passages". A search for "beach" offers only the half sentence "The town beach was".
- Likewise, "2009" finds nothing in "The permit ended on 3/4/2009."

**3. The arrow keys go back to the top at a divider, or at a negative sum of money.** A source has the three paragraphs "First.", "-----" and "Last." Press Down in it again and again.

- **Right:** it reaches "Last." README.md gives Up and Down for a sentence, and Left and Right for a word.
- **Seen:** "First.", then no selection, then "First." again, without end. The same happens at `* * *`, `___`, "…" or an emoji on a line of its own.
- Right does the same in the article "It lost -$5 million last year." It selects "It", "lost", nothing, and "It" again.

**4. A draft can cut a claim that its question didn't name.** In the example, edit the article, delete its last paragraph and save. Leave "This draft cuts 2 claims" open. In a second tab, underline "And the whole effort has cost…", and link a contradiction to it. Choose Save anyway in the first.

- **Right:** she's asked about the new claim too. README.md says that the checker is asked before any claim is cut.
- **Seen:** the question still names two claims, and three are cut, with the new one's unanswered contradiction. The second tab can't undo that. The first can, if she notices before she reloads.

**5. A Hebrew quotation is shown backward in its comparison.** Underline this quotation, and link any supporting excerpt in Hebrew:

> “אני לא לקחתי את הכסף”

- **Right:** its words run from right to left, as they do in the article and at the top of the panel.
- **Seen:** under "Compare word by word", both rows begin at the left, so they read last word first. The verdict is right.

### For the owner to decide

- **A repeater's misquotation outranks the speaker's own words.** In the example, add a source, Town Gazette, that repeats Paul Lindqvist and has “The harbor is completely safe for swimming,” Lindqvist said. Link that to claim 5, and it's Cleared. His interview is still linked, and says "generally safe", but neither the comparison nor the sheet shows the difference any longer. The sheet says that it "comes firsthand from Paul Lindqvist".
- **The question about shared words is only in the claim's panel, and holds nothing back.** Unlink County records from claim 2. Its last two sources share 13 words in a row, but it's Cleared. Origins leaves it out, and the sheet says that it comes firsthand from both.
- **A sentence that's moved to another person's paragraph stays Cleared.** A draft moves "He pleaded guilty.", which comes only once, from after "Bell was arrested in May." to after "Cole was arrested in June." Nothing is asked or Reworded, and the article is still Fully checked. The proved rule allows that, but README.md's first section says that Reworded holds a moved claim back.
- **Changing the speaker in a transcript asks nothing,** if the name is two sentences back. In "BELL: I was there. It was dark. I took the money.", change BELL to COLE. “I took the money,” Bell said stays Cleared.
- **Contradicts it, on a passage that's already linked as support, leaves the claim Cleared.** Try claim 4. A passing notice says that it's "already linked", but not that it's the other way around.
- **These are Cleared too:**

  | The article | The excerpt |
  |-|-|
  | “$5 million,” | -$5 million |
  | “5 million died,” | 3–5 million died |
  | “It cost 51,” | It cost 5[1], with a footnote's number |
  | “Toxic,” | non–toxic, with an en dash |
  | “I did take it,” | I did … take it |
  | “I took … the money,” | "A: I took the bus." and then "Q: Where is the money?" (the sheet does show the cut) |

- **Remove the source, beside Edit the source, asks nothing and says nothing.** After a reload, the notes in it are gone for good.
- **Save to a file gave no file under a very long headline,** of 233 letters or 59 Chinese characters, and the page said nothing. That was in headless Chromium. One with a window may ask for a shorter name, so I don't count it as a bug.
