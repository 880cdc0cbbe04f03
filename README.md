# Fact Checker's Markup

This web page helps a magazine's fact checker tie each claim in an article to passages in its sources. It shows when several confirmations come from one origin, compares quotations word by word, and makes a query sheet for the writer. It has no server, so what you paste stays in your browser.

To start it, run `stet run --watch` and open http://127.0.0.1:8080. That needs Node 22.15 or later. Stet's pages are experimental, and this one has only been tried in Chromium.

## Checking an article

The page opens on a made-up article that's half checked. These steps check one of your own. In a narrow window, use the tabs at the bottom to go between the article, its claims and its sources.

1. Choose **New article**. Type `The Mill` as the headline and `The mill closed in 2009.` as the text, and choose **Start checking**.
2. Click the sentence, and choose **Underline as a claim**. Claim 1 is **Unconfirmed**.
3. Choose **Add a source**. Type `Courier` as the name and `The mill shut in 2009.` as the text, and choose **Save the source**. Click its sentence, and choose **Supports claim 1**. The claim is **Thinly supported**.
4. Choose **All sources**, and add `Gazette` in the same way, with the text `It closed in 2009, the Courier says.` Click its sentence, and choose **Supports claim 1**. The claim is **Cleared**, with "2 sources, 2 independent origins".
5. But the Gazette only repeats the Courier. Under its excerpt in the claim's panel, change **Knows firsthand** to **Repeats Courier**. The claim is **Thinly supported** again, with "2 sources, 1 independent origin".
6. Choose **Query sheet**, which you can print, copy or download. Under claim 1, it tells the writer:

   > It comes firsthand from Courier. The trail from Gazette only leads back to Courier. That makes one confirmation. Is there a second, independent one?

You can also find an excerpt by a search or a suggestion, and link it with **Contradicts it**. The claim's panel then asks for your answer. Select whatever isn't a claim and choose **Nothing to check**, or take that back with **Make unchecked**. For a fact that comes twice, choose **Copy excerpts from…** in its panel. **Origins** shows how much rests on each source. When the next draft comes, paste it in under **Edit the article**, and the underlines follow their words.

## What's proved and what's only tested

The three rules of SPEC.md are proved.

1. **Sources that trace back to one origin count as one confirmation.** A claim's confirmations are exactly the origins that its supporting excerpts lead to. Sources that repeat each other in a circle lead to none.
2. **A claim with an unanswered contradiction is never judged cleared,** in the markup or on the query sheet. An answer needs at least one visible letter or digit, in any script.
3. **A quotation passes just when its words appear in that order in one supporting excerpt.** They have to be side by side except at an ellipsis, and can't take half of a hyphenated word.

The proofs cover what the page decides, unless it stops with an error. What it draws, which change each button makes, and where a paragraph or a sentence ends are only tested. Some proofs assume that no two claims or sources share an id. That's checked whenever a story is opened, and is otherwise only tested. Opening also checks that its underlines and set-aside words fit its text, and that it names no missing source.

The rest of this section is proved too, except where it says otherwise. **The rules in the next section are only tested.**

### Verdicts

- A claim is cleared just when every contradiction is answered, every quotation passes, it isn't Reworded, and it has at least two origins. One will do if the checker ticks One is enough.
- The article is Fully checked just when every claim is cleared, and each word that has a letter or digit is underlined or set aside. A word is *risky* if it has a digit or is in a quotation that the page finds, and then it's only set aside if it has a reason. This is proved of `status.of_story`. The page makes the same calls by itself, which is only tested.
- The query sheet has every claim, with the contradicted ones first, then those with too few origins, and the cleared ones last.

### Quotations

- What's compared is what the checker chose. It's marked as partial just when her choice leaves out some words of a quotation that the underline runs into.
- Unless she chooses otherwise, an underline that has any word of a quotation needs one excerpt to bear out all of it. An underline on “he said” alone has no quotation.
- The comparison loses no letter or digit, and doesn't cut a run of them in two, so “safe” fails against “unsafe”. The exception is that each wide character is a word, so part of a word or a number can pass in Chinese, Japanese, Korean or full-width digits. Which hyphens join words, which signs count and which spellings are the same word are only tested.
- These rules apply to the quotations that the page finds. It never misses an opening “, „, « or 「, or a " with a space before it and none after. The exceptions may be closing marks: “ or " after a „ in the same paragraph, and « after a ».
- A quotation stops only at a mark that could close one, before a line that begins with a mark, or at a paragraph's end. Joining its pieces loses no quoted text. Other opening marks, which mark closes a quotation, and which pieces are joined are only tested.

### New drafts

- A claim that's carried to a new draft keeps its excerpts, answers and choice of what to compare.
- It's Reworded just when it already was, or its words or its sentence have changed, or that sentence comes twice in either draft and the page can't tell which copy is the claim's. A copy inside a longer sentence counts. A claim in a quotation has every sentence that the quotation runs over.
- If a claim's words come just once in each draft, even counting inside longer words, and are still whole words, some underline still touches them. Beyond that, where a claim goes and how copies are told apart are only tested.
- A new or changed sentence never comes with words set aside. A change of spacing alone doesn't count.

### Other changes

- An unanswered contradiction goes only when it's answered, turned into support or unlinked, or its claim is removed or cut by a draft. That leaves out Undo, Redo and opening another article, which replace the whole story.
- Who repeats whom is recorded as the checker gives it, for a source or for one claim. Linking, answering, writing a note or removing another source doesn't change it, or take away a Reworded mark.
- Underlines never come to overlap by underlining, redrawing, a new draft or opening a file. A redrawn one keeps its excerpts and its choice of what to compare, and is Reworded.
- Editing a source never changes an excerpt's words, stance or answer. A new text is refused, with nothing changed, only if a linked excerpt isn't in it as whole words. What counts as whole words is only tested.
- A source can be removed just when it's neither cited nor repeated.
- Nothing to check sets aside just the selection's unchecked words, and gives them all its reason. If one is risky, it asks for a reason with a letter or digit, and changes nothing without one. Nor does it change anything if the text has been replaced since the selection was made.
- Setting words aside, or taking that back, changes no claim, excerpt or source. That no claim's verdict looks at what's set aside is only tested.
- Nothing stays set aside in a selection that's made unchecked, or where an underline was before it was removed or redrawn.
- Copying excerpts adds just those that the open claim lacked, after its own, each with its stance and answer, and reports how many. An excerpt that it already has, as the same stretch of the same source, stays as it is. If none is new, nothing changes.
- A copy changes no other claim and no source. The open claim keeps all that the checker recorded for it, and takes no note, choice, One is enough or Reworded mark from the other. It may gain records of who repeats whom, which can lower its count of origins.
- A copy that adds excerpts never turns one origin into two. Excerpts that shared an origin for either claim count as at most one afterward, and those that led to a circle count as none. It's refused only if a claim is gone, or the two claims' records of a source differ.

## The other rules, and their limits

### Selecting and saving

- A click selects a sentence, and a drag selects words. Up and Down select a sentence, Left and Right a word, Shift more, and Ctrl+A everything, and Enter goes to the buttons. The arrow keys have [two bugs](#known-bugs).
- A selection grows to whole words. One that's made by a drag or by Ctrl+A has a contrast of at least 4.5 to 1 with its highlight, in both themes.
- The page holds one article at a time, in the browser's 5 MB or so. Work is saved as you go, can be undone, and can be saved to a file and opened again. An older story opens with nothing lost, and a damaged file is refused.
- If the browser refuses a save, a warning stays up until a later one succeeds. The work stays on the page, where it can be saved to a file. If another tab saves meanwhile, neither tab's work replaces the other's, even by Undo, and this one goes on warning while it has any.
- Unsaved work, a form's typing and an answer that isn't recorded are only in memory, so the browser asks before the page is left. A phone may not.

### Sources

- The page takes the checker's word for whether an excerpt supports a claim, and for who repeats whom. A source is firsthand until she says otherwise, either on the source itself or for one claim. The page draws each chain to its origin.
- If two supporting sources have different origins and share eight words in a row, the claim's panel asks whether one repeats the other. One of those words has to be in a supporting excerpt of this claim, from either source. The question holds no claim back, and isn't on Origins or the sheet.
- When a source is edited, an excerpt goes to the nearest place that has its words. The checker is asked first if its sentence or the one before has changed, and if she agrees, the claim keeps its verdict.
- A search or a suggestion offers a whole sentence. A search finds those that have each typed word, or a longer one that begins with it. A date or a time is also found by its later parts, so “2009” finds 3/4/2009 and 3.4.2009, but “300” doesn't find 1,300.
- A sentence of more than 15 lines is taken for a table, and is offered a line at a time, or two in a row if a search needs both. Words that are farther apart aren't found there, even in a real sentence that follows the table with no blank line.

### Finding and comparing quotations

- A claim's panel sets each quotation over its source's words, though [backward in Hebrew](#known-bugs).
- Each claim has one of three choices of what to compare, and none turns the comparison off. With no quotation, the choice is folded away below the excerpts. The panel and the sheet both say when a comparison is partial.
  - **The whole quotation** is where a claim starts, even in a story that was saved with no choice.
  - **Only the underlined quoted words** is for when the page takes in too much. It also serves for an editor's brackets, which otherwise have to be in the excerpt, or “I did [not] take it” would pass. Underline the words on either side of them.
  - **All the underlined words** compares them as one quotation. Until you choose it, nothing is compared for a block quotation with no marks, or for marks that the page doesn't know.
- The known marks are “ ”, " ", ‘ ’, ' ', „ “, « », » « and 「 」. A straight single mark before two digits is taken for an apostrophe, as in '09 and '40 jobs', unless its quotation is interrupted or its closing mark doesn't look like an apostrophe too.
- The marks are a guess, so read the words that the panel shows as compared. Those in 'em, ‘90s, ol’, Bros.’, workers’ and 6½” don't cut a quotation short. In doubt, the page mostly takes in too many words, as in ‘low’ pay at the Smiths’, which holds a claim back.
- A quotation runs on past blank lines if its closing mark comes before another like it opens. The paragraphs of a speech, which each begin with a mark, are separate quotations.
- Quoted pieces are one quotation, which is compared and shown once, if the words between them are set off at each end by a comma or a dash and no sentence ends there. So “If it rains,” she said, “I will go.” is one. The comma or dash may be inside or outside the marks, and a third piece joins by the same rule.
- Pieces also join, even past a sentence's end, if the first ends in a comma inside its marks, and the second follows a comma and begins in lowercase. All others are separate, and each remark on the sheet names the one that it means. The rule wrongly joins “Yes,” she said, and he replied, “No.” To part those, underline each by itself and compare only the underlined quoted words.
- Capitals and punctuation don't matter. Accents do, and so do a figure's point, sign and unit. A minus can be a hyphen or an en dash, an apostrophe can be a look-alike such as ‘, and a soft hyphen within a line is ignored. A sign such as $ or % is a word, so a quotation can begin after one or end before one.
- A single hyphen with a letter or digit on each side joins two words of a source. So “toxic” fails against “non-toxic”, but “well known” passes against “well-known”. A dash joins nothing, and nor does a minus, as in 气温-3度.
- A single or soft hyphen at a line's end likewise joins its word to the one that begins the very next line, whatever spaces are around the break. So “contamination” doesn't match or find “contami-” and “nation” on two lines. Mend such a word in the source before linking it.

### Sentences and drafts

- For verdicts, passages and searches, a sentence ends at closing punctuation or a blank line, and not at a single line break. It runs on past an initial, a listed abbreviation such as “Dr.” or “Inc.”, a short word before a figure as in “No. 2”, an ellipsis, or a stop before a lowercase word.
- A claim within an unchanged paragraph stays on its words wherever the paragraph goes. Each line counts as a paragraph, and so does each run of lines between blank ones. The move only rewords the claim if it changes a sentence or a quotation that runs past the paragraph, as under a heading with no stop or blank line.
- An edited claim follows its sentence. If the sentences around it have also moved or been cut, it may be taken for cut, or land on other words with its contradictions, where Reworded holds it back.
- The checker is asked before any claim is cut, except for [a bug with two tabs](#known-bugs). She isn't asked before one is moved, even onto a wholly different article.
- A claim stays Reworded until she accepts the new wording. After an edit, she's shown the whole earlier sentence, or all those of its quotation. Moving a line break only counts as an edit inside the underline.
- Copies of a sentence are told apart by what's around them. A paragraph that comes once in each draft settles all that's in it, and so does a sentence that comes once in what's left. Other copies are settled if both drafts have equally many, and each is still between the same nearest sentences that come just once. Text that's added at either end of the article doesn't count.
- A claim on an unsettled copy goes to the likeliest one, and is shown with the sentence that it followed. So adding a copy, or editing a sentence next to one, can reword a claim that didn't move. If the draft has fewer copies, the claim may be cut.

### Accounting for every word

- Each word that has a letter or digit is underlined, set aside or unchecked. Set-aside words are gray and slanted, and unchecked ones are upright on a yellow band. Selecting set-aside words shows their reason. They can be underlined, and a word that loses its underline in any way is unchecked.
- A *passage* is a longest run of unchecked words within one sentence. The overview lists them, and **Next unchecked** goes through them from your last selection. After its claims, the sheet quotes each that has a risky word, counts the others, and lists what was set aside with a reason.
- A passage is quoted with the signs that touch it, such as $ and %, and with both marks of a quotation that's wholly in it. So a quotation of two sentences may show one mark or none. The sheet adds no marks to a passage that begins with “ or ends with ”.
- The box that asks for a reason lists each stretch of risky words by itself. One ends at any other word, and with its sentence or its quotation.
- In a new draft, a word stays set aside, with its reason, just when its sentence is unchanged apart from spacing and no underline lands on it. A space that makes other words, as in “a part” for “apart”, is a change. No draft sets aside a word that was unchecked, even by taking away the marks that made it risky.
- For that, copies of a sentence are paired in order if both drafts have equally many, and otherwise none keeps anything. That has [a bug](#known-bugs) after a swap.

### Copying excerpts

- The other claims that have excerpts are offered in the article's order. A copy is one step for Undo, and a later change to it leaves its original alone. The page says so if nothing is new, if a claim is gone, or if the open claim has an excerpt the other way around.
- Who repeats whom comes too, for each source on the chains behind the other claim's excerpts, and the page says so. Otherwise one press release could be copied as three confirmations.
- A source that repeats another for either claim does so for the open one afterward, even if that makes a circle. One that's firsthand for the other claim only becomes so if the open claim neither rests on it nor has a record of it.
- The copy is refused if the two claims have a source repeating different ones, or if it repeats one for the other claim and is recorded as firsthand for the open claim only. The page names the source.

## Known bugs

- **A word like C++11 can cause a panic.** In “He was a C++11 fan.”, set aside “He was a C” and press Right five times. The page says that something went wrong, but nothing is lost.
- **The arrow keys go back to the top** at a divider such as `-----`, and at -$5.
- **Save anyway can cut a claim that its question didn't name,** if another tab underlined it while the question was open. Only Undo in the tab that saved the draft brings it back.
- **A Hebrew comparison reads backward,** since both rows begin at the left. The verdict is right.
- **Set-aside words can land on another person's copy of a sentence** when a draft swaps their paragraphs.

## Where a claim can be cleared wrongly, or work lost

- **Some quotations are missed or cut short.** Nothing is compared in 『 』, ‹ ›, ‚ ‘, ’ ’, or full-width or typewriter marks. A quotation in single marks stops early at an unknown apostrophe, as in ‘The (workers)’ pay never came.’, or at a possessive before an inner quotation in the same marks. If it opens like ‘Cause or ‘40 and closes in a later paragraph, its first part may be missed.
- **Pieces that aren't joined can pass in any order, or with words left out between them.** That's so of “Will I go?” she asked. “Never.”, and of pieces that are parted by (he paused), by a semicolon or by no punctuation.
- **Some misquotations pass.** 6' passes against 6", “10” against 10 000, “1” against 1½, “$5” against -$5, “5 million” against 3–5 million, “51” against 5[1], and 👍 against 👎. So does half of a word that has an en dash or a zero-width space in it. An ellipsis in the source is ignored, and one in the quotation can skip to another speaker.
- **Any supporting excerpt can bear a quotation out,** so a repeater's misquotation outranks the speaker's own words.
- **A new speaker isn't noticed if the name is outside the claim's sentences.** It may be in another paragraph of a speech, in the line before a block quotation, or after ?” or !”, which ends a sentence. An unlisted abbreviation ends one too, as in “the Calif. Senate”, so an edit on its far side isn't noticed. Nor is a correction that's added to a source after an excerpt, or a new speaker two sentences before it.
- **An unchanged sentence can keep its verdict in another person's paragraph.** That happens if “He pleaded guilty.” comes once and moves from Bell's to Cole's, or if one copy is cut and another is written. It also happens if copies and their neighbors stay, and only a name farther off changes.
- **A copy takes the checker's word that two claims state one fact.** A caption with the wrong year is cleared by the excerpts for the right one, even from a Reworded claim. A copy with nothing new brings no record of who repeats whom.
- **An excerpt that's linked as support stays so** if it's linked or copied again as a contradiction. Only a passing notice shows that nothing changed.
- **Fully checked leaves out the headline,** and “four million”, ½ and Ⅷ have no digit, so they can be set aside with no reason.
- **Remove the source asks nothing,** and after a reload its text is gone for good.
- **Save to a file may silently give no file** under a very long headline. That was seen in headless Chromium.

## The code

    stet test       # needs Chromium, and with --scripts also measures the colors
    stet prove
    stet release    # writes the site to site/dist

In site/src, rules/ has the plain functions and their claims, state/ has what's saved and what's open, and views/ draws it. The code calls an article's claim a `Fact`, since `claim` is one of Stet's own words. In rules/, start with the first module of each row.

| Job | Modules |
|-|-|
| Judging a claim | verdict, origins, matching, hyphens |
| Finding quotations | quotations, quote_marks, mark_guesses, apostrophes, interruptions |
| Taking a new draft | revision, placing, rewording, pairing, aside_carrying |
| Accounting for the other words | coverage, outline, asides, status |
| The checker's changes | markup, copying, source_edits |

Each module's tests are beside it, and they share rules/helpers.tests, rules/drawn_quotations.tests and views/steps.tests. Slow models check the matching of quotations, the question about shared words, and each word's state through random changes and drafts.

The page uses Stet's look, panes, data table, tabs, dialogs, menus, toasts, tooltips, shortcuts, file button, icons, undo and diff. It leaves three parts that might have fitted:

- **diff_view** makes its own comparison of whole paragraphs, which could disagree with the rule about punctuation and ellipses.
- **tree_view** draws an outline that folds. The chains have to be seen whole, running together, and some are circles.
- **combobox** picks one option and closes, but a search result here is a passage to read, with buttons of its own. The claims to copy from are in a menu, which finds one by its number, and brings up no keyboard on a phone.
