# Fact Checker's Markup

A web page that ties each claim in an article to passages in its sources, and shows when several confirmations come from one origin. It has no server, and what you paste stays in your browser. It's written in Stet, whose pages are experimental, and has only been tried in Chromium.

    stet run --watch    # serves it at http://127.0.0.1:8080, with Node 22.15 or later
    stet test           # needs Chromium too, and with --scripts also measures the colors
    stet prove
    stet release        # writes the site to site/dist

## Where it can still be misled

- **The marks are a guess,** above all where single ones close. Read the words that a claim's panel shows as compared, and change its choice if they're wrong. Nothing is compared for a block quotation with no marks, one in 『 』, ‹ › or ‚ ‘, or '40 jobs', until you choose all the underlined words.
- **Where a sentence ends is a guess,** and an edit to a nearby sentence doesn't make a claim Reworded, unless its own sentence is repeated. So a new speaker isn't noticed if the name is outside the quotation's own sentences. That happens in another paragraph of a long speech, in the line that leads into a block quotation, and when a name follows ?” or !”, which is taken to end the sentence.
- **Marks for feet and inches don't count,** so 6' passes against 6".
- **A typesetter's hyphen can't be told from a real one,** so “contamination” differs from “contami-” and “nation” on two lines, and a search for it doesn't find them. Mend the word in the source before linking it.
- **A draft asks before it cuts a claim, but not before it moves one.** If a sentence is replaced, or the claim's words turn up in another, the underline goes there with its contradictions, and Reworded holds it back.
- **A sentence that comes once and moves unchanged keeps its verdict, even in another person's paragraph.** So “He pleaded guilty.” stays Cleared if it moves from Bell's paragraph to Cole's.
- **Only digits and quotation marks make a word risky.** Spelled-out numbers aren't, so “four million” can be set aside with no reason. Nor are ½ and Ⅷ, which have no digit.
- **A copy takes the checker's word that two claims state one fact.** Only quotations are compared, so a caption with the wrong year is cleared by the excerpts for the right one.
- **The title isn't counted,** so an article can be Fully checked under a headline that nobody has checked.

## Using it

It opens on a made-up article that's half checked. Choose **New article** to paste your own.

1. **Add the sources,** and say which of them only repeat another. You can override that for one claim, since a witness to one thing may only have read about the next.
2. **Underline a claim.** Click a sentence, drag across some words, or use the keys: Up and Down for a sentence, Left and Right for a word, Shift for more, Ctrl+A for everything, and then Enter.
3. **Link excerpts** that support or contradict it. Select them in a source, search for them, or take a suggestion. For a fact that comes twice, choose **Copy excerpts from…** in its panel. The page draws each chain to its origin, and sets a quotation over its source's words. If two supporting sources have different origins and share eight words in a row, it asks whether one repeats the other. The words may run outside the excerpts, so long as one of them is in a supporting excerpt of this claim, from either source. The question changes no verdict by itself.
4. **Choose what's compared,** if the marks mislead. Each claim has one of these, and none turns the comparison off. On a claim with no quotation, the choice is folded away below the excerpts. With the last two, the panel and the query sheet say so if a quotation's words were left out.
   - **The whole quotation,** however little of it is underlined. One excerpt has to bear all of it out. New claims start here, and so do those in a story that was saved before there was a choice.
   - **Only the underlined quoted words,** for an editor's brackets, or when the page takes in too much.
   - **All the underlined words,** as one quotation, for a block quotation or marks that the page doesn't know.
5. **Account for the rest.** Select any stretch and choose **Nothing to check**, or take that back with **Make unchecked**. The overview lists what's left, and **Next unchecked** goes through it, on from your last selection. Set-aside words are gray and slanted, and unchecked ones are upright on a yellow band. To see a reason, select its words.
6. **Send the query sheet,** on paper or as text. **Origins** shows how much rests on each source.
7. **Paste the next draft** over the article. The underlines follow their words.

Work is saved as you go, and can be undone. The page holds one article at a time, in the browser's 5 MB or so, and can save it to a file and open it again. If the browser refuses a save, a warning stays up until a later one succeeds, and the work stays on the page, where it can be saved to a file. That work, a form's typing and an answer that isn't recorded are only in memory, so the browser asks before the page is left. A phone may not.

## Moved paragraphs and repeated sentences

- **A claim within an unchanged paragraph stays on its words,** wherever the paragraph goes. A draft that only reorders paragraphs keeps every claim that lies within one. Each line counts as a paragraph, and so does each run of lines between blank ones.
- The move alone doesn't make it Reworded, unless it changes a sentence or a quotation that runs on past the paragraph, as a heading with no stop or blank line after it does.
- **Copies are told apart by what's around them.** A paragraph that comes once in each draft settles all that's in it, and so does a sentence that comes once in what's left. If there are still several copies, their claims are Reworded, unless both drafts have equally many, and each copy is still between the same sentences. Those are the nearest that come just once, and text that's added at either end of the article doesn't count.
- A claim that's Reworded for that reason goes to the likeliest copy, and is shown with the sentence that it followed. If the draft has fewer copies, it may be cut, and the checker is asked first.
- The rule has a limit, since it only reads the text. It marks claims that didn't move, if a copy is added or a sentence next to one is edited. It marks nothing if the copies and their neighbors stay, and only a name farther off changes. Nor does it if one copy is cut and another is written in a different paragraph, which reads as a move.

## Searching the sources

- A search or a suggestion offers a whole sentence, which runs on past a line break but not past a blank line. A search finds those that have each typed word, or a longer one that begins with it. A date or a time is also found by its later parts, so “2009” finds 3/4/2009 and 3.4.2009, but “300” doesn't find 1,300.
- **A sentence of more than 15 lines is taken for a table,** and is offered a line at a time. A search also offers two lines in a row, if it takes both to have the words. So words that are farther apart aren't found there, even in a real sentence that follows the table with no blank line. A shorter table is one passage.

## Accounting for every word

- Each word of the article that has a letter or digit is **underlined**, **set aside** or **unchecked**. A **passage** is a longest run of unchecked words within one sentence. A word is **risky** if it has a digit, or is in a quotation that the page finds. A passage is quoted with the signs that touch it, such as $ and %, and with both marks of a quotation that's wholly in it. So a quotation that runs over two sentences may show one mark or none. The query sheet adds no marks of its own to a passage that begins with “ or ends with ”.
- **Nothing to check** sets aside a selection's unchecked words. If any of them is risky, it takes a reason with a letter or digit, and all of them get that reason. Words that were already set aside keep their own. A risky word with no reason is unchecked, however that came about. The box that asks for a reason lists each stretch of risky words by itself. One ends at any other word, and with its sentence or its quotation.
- Words that are set aside can be underlined. Words that lose an underline are unchecked.
- In a new draft, a word stays set aside, with its reason, just when its sentence is unchanged apart from spacing and line breaks, and no underline lands on it. Copies of a sentence are paired in order if both drafts have equally many, and otherwise none keeps anything. A space that makes other words, as in “a part” for “apart”, is a change. No draft sets aside a word that was unchecked, even by taking away the marks that made it risky.
- The article is **Fully checked** just when every claim is cleared and no word is unchecked.
- After its claims, the query sheet quotes each passage that has a risky word, counts the others, and lists what was set aside with a reason.

## Copying excerpts

- **Copy excerpts from…** offers the other claims that have excerpts, in the article's order. The chosen one's excerpts go after the open claim's own, each with its stance and its recorded answer. It's a copy, made once, and one step for Undo.
- The open claim already has an excerpt if it has the same stretch of the same source. It keeps that one as it is, even if the other claim has answered it or has it the other way around. The page says so if it's the other way around.
- The open claim keeps its note, its choice of what to compare, its One is enough and any Reworded mark, and takes none of those from the other.
- **Who repeats whom comes with the excerpts,** and the page says so. The ticket doesn't ask for that, but without it the example's claim 3, which is one press release repeated, would be copied as three confirmations. It goes for each source on the chains behind the other claim's excerpts.
  - A source that repeats another for either claim does so for the open one afterward, even if the open claim had been counting it as firsthand. A source that's firsthand for the other claim only becomes so if the open claim neither rests on it nor has a record of it.
  - The copy is refused if the two claims have a source repeating different ones, or if it repeats one for the other claim and is recorded as firsthand for the open claim only. The page names the source, so that the checker can make them agree.
- If no excerpt is new, or either claim has been removed in another tab, the page says so and nothing changes.

## The rules that it keeps

The rules in the next four lists are proved, except where they say "only tested". Three gaps run through them:

- The proofs cover what the page decides, unless it stops with an error. What it draws, and which change each button makes, are only tested.
- Where a paragraph or a sentence begins and ends is a guess, which is only tested.
- Some proofs assume that no two claims or sources share an id. That's checked when a story is opened, and otherwise only tested.

Verdicts:

- **Sources that trace back to one origin count as one confirmation.** A claim's confirmations are exactly the origins that its supporting excerpts lead to. Sources that repeat each other in a circle lead to none.
- **A claim with an unanswered contradiction is never judged cleared,** in the markup or on the query sheet. An answer needs at least one visible letter or digit, in any script.
- **A claim is cleared just when** every contradiction is answered, every quotation passes, it isn't Reworded, and it has at least two origins. One will do if the checker ticks One is enough.
- **The article is judged Fully checked just when** every claim is cleared, and each word that has a letter or digit is underlined or set aside, with a reason if it's risky.
- **The query sheet has every claim,** with the contradicted ones first, then those with too few origins, and the cleared ones last.

Quotations:

- **A quotation passes just when its words appear in that order in one supporting excerpt,** side by side except at an ellipsis, and it takes no hyphenated word of the source by halves. Which hyphens join words, which signs count, and which spellings are the same word are only tested.
- **The comparison loses no letter or digit, and doesn't cut a run of them in two,** so “safe” fails against “unsafe”. The exception is that each wide character counts as a word. So in Chinese, Japanese, Korean or full-width digits, part of a word or a number can pass.
- **Unless the checker chooses otherwise, underlining less of a quotation never makes it pass.** If the underline has any word of it, one excerpt has to bear out all of it. An underline on “he said” alone has no quotation.
- **What's compared is what the checker chose.** It's marked as partial just when her choice leaves out some words of a quotation that the underline runs into.
- **Those rules apply to the quotations that the page finds, and finding them is only partly proved.**
  - It never misses an opening “, „, « or 「, or a " with a space before it and none after. The exceptions are marks that may be closing ones: “ or " after a „ in the same paragraph, and « after a ».
  - A quotation stops only at a mark that could close one, before a line that begins with a mark, or at a paragraph's end. Joining the pieces of an interrupted quotation loses no quoted text.
  - Other opening marks, including all single ones, are only tested. So are which mark closes a quotation, and which pieces are joined.

New drafts:

- **A claim that's carried to a new draft keeps its excerpts, answers and choice of what to compare.** It's Reworded just when it already was, or its words or its sentence have changed, or that sentence comes twice in either draft and the page can't tell which copy is the claim's. For a claim in a quotation, that includes every sentence that the quotation runs over. A copy inside a longer sentence counts too. Telling copies apart is only tested.
- **Whether a claim is carried, and to the right place, is only tested.** All that's proved is that if its words come just once in each draft, even counting inside longer words, and are still whole words, some underline still touches them.
- **A draft never brings in a new or changed sentence with words set aside.** A change of spacing alone doesn't count. Which words of an unchanged sentence stay set aside is only tested.

Other changes:

- **An unanswered contradiction goes only** when it's answered, turned into support or unlinked, or its claim is removed or isn't carried to a new draft. That leaves out Undo, Redo and opening another article, which replace the whole story.
- **Copying changes no claim but the open one, and never takes an excerpt away.** The open claim keeps all that the checker recorded for it, and no source changes. It may gain records of who repeats whom, and those can lower its count of origins.
- **A copy adds just the excerpts that the open claim lacked,** after its own, each with its stance and answer, and reports how many. If none is new, nothing changes. It's refused only if a claim is gone, or the two claims' records of a source differ. Which differences refuse it is only tested.
- **A copy that adds excerpts never turns one origin into two.** Excerpts that shared an origin for either claim count as at most one afterward, and those that led to a circle count as none.
- **Who repeats whom is recorded as the checker gives it,** for a source or for one claim. Linking, answering, writing a note or removing another source doesn't change it, and doesn't take away a Reworded mark.
- **Editing a source never changes an excerpt's words,** its stance or its answer. A new text is refused only if a linked excerpt isn't in it as whole words, and then nothing changes. What counts as whole words, and which place an excerpt takes if its words come twice, are only tested.
- **A source can be removed just when** it's neither cited nor repeated.
- **A redrawn underline keeps its excerpts and its choice of what to compare,** and is Reworded.
- **Underlines never come to overlap** by underlining, redrawing, a new draft or opening a file.
- **Nothing to check sets aside just the selection's unchecked words.** If one is risky and no reason with a letter or digit was given, it asks for one and changes nothing. Nor does it change anything if the text was replaced after the selection was made.
- **Setting words aside, or taking that back, changes no claim, excerpt or source.** That no claim's verdict looks at what's set aside is only tested.
- **Nothing stays set aside** in a selection that's made unchecked, or where an underline was before it was removed or redrawn.

These are checked at run time: a story that's read from storage or a file has ids that differ, underlines and set-aside stretches that fit its text, and no mention of a missing source.

These are only tested:

- All that the page draws, including each verdict, diagram and count, and the sentences of the query sheet.
- Capitals and punctuation don't matter in a quotation. Accents do, and so do a figure's point, sign and unit, though not the marks for feet and inches. A minus can be a hyphen or an en dash, an apostrophe can be a look-alike such as ‘, and a soft hyphen is ignored. A sign such as $ or % is a word, so a quotation can begin after one or end before one.
- A hyphen joins two words of a source if it's single, with a letter or digit on each side. So “toxic” fails against “non-toxic”, but “well known” passes against “well-known”. A dash joins nothing, and nor does a minus, as in 气温-3度.
  - A single hyphen that ends a line, after a letter or digit, likewise joins that word to one that begins the very next line. So does a soft hyphen, which shows there. Spaces around the break don't matter.
- The marks that are known are “ ”, " ", ‘ ’, ' ', „ “, « », » « and 「 」. A straight single mark before two digits is taken for an apostrophe, as in '09, unless its quotation is interrupted or its closing mark doesn't look like one too, as it does in '40 jobs'.
  - The marks in 'em, ‘90s, ol’, Bros.’, workers’ and 6½” don't cut a quotation short. In doubt, the page mostly takes in too many words, which holds a claim back, as in ‘low’ pay at the Smiths’.
  - A quotation runs on past blank lines, as at a page break, if its closing mark comes before another like it opens. The paragraphs of a speech, which each begin with a mark, are separate quotations.
  - It can still take too few, so read the words that it shows as compared. In single marks, it stops early at an apostrophe that it doesn't know, as in ‘The (workers)’ pay never came.’, or at a possessive before an inner quotation in the same marks. If the opening mark could be an apostrophe, as in ‘Cause or ‘40, and the closing one is in a later paragraph, the first part may be missed.
- Two quoted pieces are one quotation when there are words between them, those words are set off at each end by a comma or a dash (inside or outside the marks), and no sentence ends between the pieces, as in “If it rains,” she said, “I will go.” How the second piece begins doesn't matter, and a third joins by the same rule. The whole is compared with one excerpt, and is shown once.
  - Pieces also join, even past a sentence's end, if the first ends in a comma inside its marks, and the second follows a comma and begins in lowercase. All others are separate quotations.
  - The rule has a limit, since punctuation can't always tell one quotation from two. It joins “Yes,” she said, and he replied, “No.” To part those, underline each by itself, and compare only the underlined quoted words. It doesn't join “Will I go?” she asked. “Never.” Those can pass in either order, or from two excerpts.
- An editor's words in brackets, as in “[the mayor] lied”, have to be in the excerpt too, or “I did [not] take it” would pass. To clear such a quotation, underline the words on either side of the brackets, and compare only the underlined quoted words.
- Selections grow to whole words. Those made by a drag or by Ctrl+A have a contrast of at least 4.5 to 1 with their highlight, in both themes.
- The question about shared words. A slow model tries every run of two drawn sources.
- "Moved paragraphs and repeated sentences", on drawn articles whose paragraphs repeat each other, and are reordered and edited.
- "Searching the sources", wherever the lines break.
- The rest of "Accounting for every word", including where passages begin and end. A slow model checks each word's state, each reason and the list of passages, through random runs of changes and drafts.
- The rest of "Copying excerpts", including which claims are offered, and that a later change to a copy leaves its original alone.
- If a claim has several quotations, each remark on the sheet names the one that it means.
- An edited claim follows its sentence to a new draft. If the sentences around it have also moved or been cut, it may be taken for cut, or land on other words as reworded. The checker is asked before any claim is cut.
- A claim stays reworded until the checker accepts the new wording. After an edit, she's shown the whole earlier sentence, or all those of its quotation. Moving a line break only counts as an edit if it's inside the underline.
- For rewording, and for joining a quotation, a single line break doesn't by itself end a sentence. Closing punctuation or a blank line does. Where a sentence ends is a guess: it runs on past an initial, a listed abbreviation such as “Dr.” or “Inc.”, a short word before a figure as in “No. 2”, an ellipsis, or a stop before a lowercase word. It's cut short at other abbreviations, as in “the Calif. Senate”, and then an edit on the far side isn't noticed.
- When a source is edited, an excerpt goes to the nearest place that has its words. The checker is asked first if its sentence or the one before has changed. If she agrees, the claim keeps its verdict.
- Saving, a full storage, the question before leaving, Undo, working in two tabs, opening an older story with nothing lost, and refusing a damaged file. If another tab saves while this one has unsaved work, neither replaces the other, even by Undo, and this one goes on warning while it has any.

The page takes the checker's word for who repeats whom, and for whether an excerpt supports a claim. A source counts as firsthand until she says otherwise.

## The code

In site/src, rules/ has the plain functions and their claims, state/ has what's saved and what's open, and views/ draws it. Start with rules/verdict.stet for the claims, and rules/coverage.stet for the other words. The code calls an article's claim a `Fact`, since `claim` is one of Stet's own words.

It uses Stet's look, panes, data table, tabs, dialogs, menus, toasts, tooltips, shortcuts, file button, icons, undo and diff. These parts might have fitted, and were left:

- **diff_view** makes its own comparison of whole paragraphs, which could disagree with the rule about punctuation and ellipses.
- **tree_view** draws an outline that folds. The chains have to be seen whole, running together, and some are circles.
- **combobox** picks one option and closes, but a search result here is a passage to read, with buttons of its own. The claims to copy from are in a menu, which finds one by its number, and brings up no keyboard on a phone.
