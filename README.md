# Unnamed

A news story editor that adds up the scattered details about an unnamed source, and warns when
together they describe too few people. "A manager", "she" and "joined last spring" each look
harmless, and between them may fit one person.

It's a web page with no server, written in Stet. Stet's pages are experimental, and this one has
only been tried in Chromium. It reads English.

    stet run --watch    # serves it at http://127.0.0.1:8080
    stet prove          # proves the claims
    stet test           # runs the tests, some of them in Chromium
    stet release        # writes the site to site/dist

## Using it

It opens on a made-up story. Press **Start your own**, and then:

1. Under **Head counts**, give each kind of staff a row, with rough numbers and no names.
2. Write or paste your story. Click a sentence, or select some words, and say which source it's
   about. Links follow their words as you edit, move a passage, or paste in a revised draft. Leave a
   blank line under a headline.
3. Watch the crowd shrink. When it's down to your limit, the page warns you and offers broader
   wording. One press rewords the mentions, in square brackets if they're in a quotation.
4. Under **Wording**, add synonyms ("trucker" for driver) and broader phrases ("supervisor" for
   manager or shift lead), and your own phrases for a woman or a man ("bride"). The page only knows
   those, your kinds of staff, and its built-in gendered words.
5. Once the story has run, press **Start a follow-up**. It moves to **Published**, where it goes on
   counting, and you get an empty draft. You can also paste in a story there that ran elsewhere.

Your work is kept in the browser, unencrypted, until you erase it from the menu. The page makes no
requests, and package.stet bars its code from the network's ports. The whole page opts out of the
browser's translation, which could send the story off the device.

**Saved work is never set aside without your being told.** If the page can't read it, it opens the
example, and says so until you dismiss the notice. You can download the old text, unchanged, from
the notice or the menu. It's kept whatever you type, until you erase everything. That's only tested.

## Its rules

**Reading English is only tested.** That means finding a text's details, sentences and quotations,
and deciding which spellings name the same kind of staff. The proofs start from what the page has
read, so if it misreads, a count can be too high or a quotation can be changed unmarked (see
Known limits).

What's drawn, what the browser reports of an edit, Undo, storage and backups are only tested too,
and the proofs say nothing of a call that panics. A count is always the combined one, for the draft
and every published story (see Published stories).

**Details about one source are combined across the whole story, including pronouns.** It's proved
that each detail found in a source's passages counts against their crowd, and so does each unlinked
pronoun for which they were the last source spoken of. A detail that's in no passage and counts
toward nobody is on the list to ask you about.

**Three characters that don't show count for nothing,** in the story, the head counts and Wording.
They're the soft hyphen, the zero-width space and the word joiner. The ligatures U+FB00 to U+FB06,
such as "ﬁ", are their letters. Adding them to a word never changes a count, and your text stays as
you entered it. That's only tested, on drawn stories, tables and drafts.

**Links stay on their words.** It's proved that:

- Linking, unlinking or removing a source changes no other link, except that linked words can't be
  both a source's and someone else's.
- The page finds the very edit that you made, if the caret is just after it and you replaced the
  selection, or only added or deleted text with nothing selected.
- Each letter (A to Z) and digit outside the edit that it finds has exactly the links that it had.
  The exception is the rest of a sentence that you've pasted over in part, and that never reaches
  into another paragraph.
- If you only add text, outside a "Someone else" passage, everything else keeps exactly its links.
  A line that's added inside a source's passage, or at its edge, is theirs. But if it's what you
  last cut, of 8 bytes or more, what's proved is that it gets its sources back, wherever it wasn't
  marked as someone else's.
- When you paste what you last cut, each whole sentence in it that has links has exactly those,
  "Someone else" included, wherever it lands.

Dragging within the story does what cutting and pasting does, and the blanks at the ends of what's
moved needn't be the same. A whole sentence is followed even if it's under 8 bytes, unless it's one
character. Other moved text joins the passage that it lands in. That's only tested, and so is which
sentences a cut takes whole. Where the page can't know, as at "U.S." or a line with no stop, it
takes one to have ended unless the next word is in lower case.

That the page remembers both your last cut and your last deletion, until a reload, is only tested.
So are the links on text that's typed or pasted *over* other text (see Pasting over text). That
tracing this gives the text that you entered is checked on every call.

**Adding a detail never increases the count.** It's proved that:

- The count is the number of people who are known to fit every detail. More details never raise it,
  and their order and repeats don't matter.
- The staff that it counts from add up to the table's total, and so do the women and the men.
  Reading a row gives its people no kind that isn't in that row, under that column.
- Linking more of any story to a source never raises their count.
- Adding text, at the end or anywhere else, never raises a source's count, as long as the page still
  finds each of their details in the same words, and each pronoun's sentence is still whole. This
  leaves out adding to a "Someone else" passage, and pasting back what you last cut.

It's only tested that adding whole sentences meets that condition. Added words can raise a count if
the page reads them as part of a detail, as when "manager" becomes "assistant manager". So can
parting a pronoun from a source who comes later in its sentence, or linking or moving another
source's passage in ahead of it.

**Every suggested rewording shows its exact count.** It's proved that:

- Each suggestion's count is what the page gets by reading the reworded draft and the published
  stories from scratch, and it's above your limit.
- The count is never above the number who fit any one detail that the card leaves or broadens. This
  leaves out details that overlap, as "night shift" and "shift lead" do in "night shift lead".
- Each pronoun that a rewording leaves counts toward the same sources as before, whoever they are.
- A rewording replaces only the source's details, and none in part. Beside each, it may change an
  "a" or "an", the next word's first letter, and characters that don't show. A cut may take its
  preposition and punctuation too (see Cuts).
- Other words keep their links, and the new words get those of all that they replace. But if there
  would otherwise be no card, one may link a pronoun to the sources that it already counted toward.
- If the crowd is too small, the details don't clash, and dropping all of the draft's is enough when
  that's read back, then there's a suggestion.
- A card's count is written from the suggestion that its button applies. The button hands storage
  that very draft and changes nothing else, and the source then has that count. If an edit has put
  the card out of date, it saves nothing.

The first three are checked on every search, since each candidate is read back, and dropped if it
falls short. If none is left, the *last resort* is a card that drops every detail. That it moves
nobody's pronoun is checked on every call. It has the usual words and cuts, unless they'd give a new
detail or hand the source a pronoun that's nobody's. Then "[…]" takes each detail's place, after a
blank line if it ran across two sentences.

No proof says which new words go in. It's only tested that they're the ones on the card, and that
the card names a pronoun that it links. The search is bounded, so it may miss the gentlest
rewording. A card can get the English wrong, or change the meaning (see Known limits).

**No rewording is offered for a source whose details clash,** by giving both genders, or phrases
under one column that have no kind in common. It's proved that there's then no suggestion, and that
details which do fit somebody never clash. It's proved that, given the source's current figures, the
page chooses the note about a clash exactly when there is one, and that the words it picks to quote
are the source's and can't all be about one person. Passing it those figures and drawing the note
are only tested. Another person of the same gender or kind isn't noticed, and nor is one whose
details are under other topics than your source's. A rewording would take them for your source, so
mark them yourself.

**The page never declares a source safe.** It's proved that a count at or under your limit is a
warning, and that a count of 0 or 1 always is. It's proved that no line of the page's code, styles
or index.html, apart from comments and one claim, has "safe", "anonymous" or another of the words
in site/reassurance.stet. That can't catch another way of saying it, or a word that's put together
as the page runs. The words of Stet's widgets are only tested. Above the limit, the page says what
the count leaves out.

**The page asks first.** It's proved that erasing, starting a follow-up and a published story's
Remove button each need a yes. The question before a new story, the example or a backup replaces all
your work is only tested.

## Sentences

A click picks a sentence, and an unlinked pronoun counts toward any source in its sentence. One ends
at a blank line. It also ends at a full stop, "!" or "?" and a space, unless the next word is in
lower case. That may be a tab, a no-break space or a thin one, but not U+3000 or U+1680. Closing quotation marks, brackets and footnotes such as "[1]" may come after
the stop. **It runs on past these, and no others:**

- a shortened month before a number, as in "Jan. 5"
- "a.m." or "p.m." before a weekday or a month
- "Gov.", "Sen.", "Rep.", "Prof.", "Mr.", "Ms.", "Mrs.", "Mx.", "Dr.", "St." and "U.S."
- one line break, unless that line ends a sentence

So "Sgt. Lee" splits a sentence, and a pronoun before it can go to an earlier source without your
being asked. And "on Main St. The nurse" joins two. The page underlines what a click has picked, and
you can select the words instead. That's all only tested, on drawn sentences.

**The page can't know at "U.S." before a capital, or at a line break with no stop.** So with nothing
selected, "Someone else" stops at either if a source has any of the stretch beyond it. It's proved
that the words it picks have no source's link outside the stretch that you clicked. Finding that
stretch is only tested, on drawn stories. A stretch that has no link is marked along with it.

## Quotations

A quotation runs from its opening mark to its closing mark or a blank line, whatever line breaks or
inner quotations it holds. Its marks may be single or double, curly or straight. It may open again
at the start of a line, as in a new paragraph, and one mark then closes it. Words after a closed
quotation get no brackets. That's only tested, on drawn stories, and it has these limits:

- **A quotation with no marks isn't found,** such as one that's set off as a block, and nor is one
  in « » or „ “. A card changes it with no brackets, so check it afterward.
- **Where a mark could be read either way, a card uses brackets.** The mark in "the ‘bosses’ knew"
  could be an apostrophe, and the one in "the '90s" could open a quotation. Your own words after
  either can get brackets, as far as the next blank line.
- A detail that runs across a quotation mark, as in "night “shift", takes the mark with it.

## Cuts

When a card cuts a detail and puts nothing in its place, it tidies the sentence too.

- **The preposition goes:** "in", "on", "at", "from", "of", "with" or "since" just before the
  detail, with any "the" between them. The card strikes out "in oncology", and not just "oncology".
- **It stays if the detail describes the next word,** as in "from the oncology ward". That's taken
  to be so if the next word is "ward", "unit", "team", "department", "office" or "staff", or begins
  a kind or phrase of the first column, with no punctuation before it.
- **Stray punctuation goes:** the comma after words that began a sentence, whose next word gets the
  capital; both commas round them; a comma between them and the sentence's end; and round brackets
  that are left empty. No doubled space is left, nor one before punctuation.
- Cuts that are side by side are tidied as one. In a quotation, "[…]" replaces the detail alone.

That tidying is only tested, and it doesn't always work (see Known limits). These three rules are
proved in part:

- **A cut takes only the detail, its preposition and any "the", blanks, commas and round brackets.**
  It may also change an "a" or "an" before it, and the next word's first letter. It never takes a
  preposition from another of the source's details. That's proved for ASCII characters. That it
  spares others, such as curly quotation marks and accented letters, is only tested.
- **A card shows every word that it takes out, and strikes out only the draft's own.** It's proved
  that whatever is struck out stands in the draft word for word. It's proved that each reworded
  mention is on the card's list, with any preposition or article that goes, where changes that the
  page finds alike share a line. It's only tested that those differ by no more than capitals and a
  leading article.
- **No word enters or leaves a marked quotation without square brackets.** That's proved for the
  quotations that the page finds, apart from words in your own square brackets. Finding them is only
  tested (see Quotations).

**What a detail describes is a guess.** Before any other word the preposition goes, so "a nurse from
the oncology clinic" becomes "a nurse clinic". That includes another detail that's left standing, as
when "one of the female oncology nurses" loses only "female". Before one of those words it stays
even if it shouldn't, so "In oncology nurses saw it" becomes "In nurses saw it". Reread the
sentence. These rules and limits apply too:

- The six nouns count in the plural, and so do the first column's words that fit everyone, such as
  "employees". The preposition also stays before "oncology’s" or "oncology-trained".
- A comma also goes if the cut leaves it against a bracket, a colon, a semicolon, a long dash, or a
  quotation that ends in a comma. A pair of dashes stays, as does the stop of a sentence that's
  wholly cut.
- A cut looks for its preposition and commas across ordinary spaces, no-break ones (U+00A0), tabs
  and one line break. So it leaves the "in" of "in oncology" if the space is a thin one (U+2009).
  It gives a wrapped line no capital.
- A word that opens a quotation doesn't get the capital, since that would change what was said.
- A word that gets the capital keeps exactly its links, unless only the bare detail was cut before
  it, as in "Female nurses". It then takes the detail's place, and its links as well.

## Published stories

Readers put a series together, so a source's count combines every published story and the draft.
It leaves out anything published that you haven't entered. It's proved that:

- The published details are just those that some published story gives when it's read on its own,
  with today's head counts and Wording. So no phrase, quotation or pronoun carries into the next.
- Starting a follow-up changes no count. It publishes the draft with its links, unless that's blank,
  and keeps the head counts, Wording and limits.
- No count, a source's or a card's, is above what the published stories alone give. So if they're at
  or under your limit, there's no card.
- Writing, linking, unlinking, using a card, and adding or removing a source or another story, never
  change a published story's text. That the page has no other way to change it is only tested.
- Apart from the last resort, whatever a card replaces has a detail that isn't out yet. A detail
  that's been published about the source is always out.
- Removing a source unlinks them in every story, and a new source has no passage in any.

A detail is also out if the published ones leave nobody who doesn't fit it, as "manager" does for
"supervisor". That's only tested. So are the questions, the count of sentences that are waiting, the
stories' numbers beside a detail or a clash, and the note that rewording can't take back what's
printed. These rules and limits apply too:

- **"Last spring" means the same whenever it was printed.** The page knows no dates, so it takes a
  phrase in an old story for the kind that it names in today's head counts.
- Stories are numbered in the order that you entered them, and move up when one is removed.
- A detail that's in several stories is listed once, and each press finds its next place.
- A passage that you cut before removing a source isn't linked to whoever next gets their letter.
- Starting a new story removes the published ones, as opening the example or a backup does.
- Typing doesn't read the published stories again, but it saves them with the draft. Measured by
  hand, twenty of 1,350 words add about 5 ms to a keystroke, and two hundred about 55 ms.

## Pasting over text

A sentence that stands word for word, once in the replaced text and once in the pasted text, keeps
exactly the links that it had, wherever it now is. In one that was lightly edited, the words that
are left keep exactly their links, whatever was cut or added around it. "Lightly" means that most
of its words are the same. Its new words join the passage that they're in. In a heavier
rewrite, links follow the words that are left, unless most of what you pasted is new. No link is
left on only a stray full stop or space. That's all only tested, and it has these limits:

- **A sentence that was both edited and moved is only traced if no other such sentence is like it,**
  and all of it was selected. Otherwise it can lose its link, or take that of the text in its place.
- **Copies of a repeated sentence are matched in order,** unless they're in paragraphs that haven't
  changed. If a copy was added or deleted, they go by their places among the other sentences, and
  where that doesn't settle it, the last copy is taken to be the one that came or went.
- **Sentences side by side that share most of their words can be mistaken** for each other. If one
  is cut, the page takes the edited one to be the closer in wording, or in a tie the first.
- **A sentence that's split or heavily rewritten beside a cut** can take the cut text's links on the
  words that they share.
- **A single pasted character is taken to be typed.**

The words of a sentence that's wholly outside the selection keep their own links, even if the paste
cuts or adds a copy of it.

**A paragraph that a draft adds between unchanged neighbors is linked to nobody,** whatever its
words. So is one before an unchanged first paragraph or after an unchanged last one, and so are
several together. A source's sentence that's split in two, or rewritten where it stands, stays
theirs. That's only tested, and it has two limits:

- **Beside a paragraph that was edited or cut, a new one is read as part of that edit.** It may have
  been split from it or written in its place, so it can take its link. Check it afterward.
- **A paragraph isn't new if its sentences are old.** One that you didn't select keeps its links,
  and a moved one brings them. So does one that shares most of its words with a sentence that's
  gone from elsewhere, since it's taken to have been edited and moved.

New text that replaces the whole of a "Someone else" passage, or runs past its edge, doesn't take
that mark, whether it's typed or pasted. If a sentence keeps most of its words, those stay marked.
What's typed or newly pasted inside such a passage is marked, and so is a light edit to one of its
sentences in a longer draft. That's only tested too.

## Known limits

Reviews found these, and they stay as they are. REVIEWS.md has their inputs. Other limits are given
beside their rules, under Sentences, Quotations, Cuts, Pasting over text and the section after this.

**These can hide a warning,** so check what the page has underlined, and what it says a reader
learns:

- **Signs and endings are ignored in a story.** "<5 years" or "less than 5 years" is read as the
  kind "5+ years". Rows for "2010" and "2010s" are added together, and so are "1.5 years" and "1-5
  years". Under Wording, adding ">5 years" deletes "<5 years" with no notice. Use words instead.
- **A leading "a" or "A" is dropped.** Rows for "a year ago" and "years ago" are added together,
  "ten years ago" is read as "a year ago", and "the late shift" as "A shift".
- **A kind is found inside words that mean something else,** as "clinical" is in "non-clinical", and
  "five years" in "twenty-five years".
- **A kind is only looked for as its first row spells it.** With "St Mary’s" above "St. Mary’s", the
  second spelling isn't found in the story. Nor is "Sales - East" under "Sales East".
- **An ordinary word can be read as a detail.** "MS" or a department called "maternity" makes the
  source a woman, and "man-made" a man. "A wife and a mum" gives no gender.
- **Other characters that don't show can hide a word,** as the U+FE0F that ends "⚠️" does to a "She"
  just after it.
- **New text inside a "Someone else" passage is hidden,** even a whole paragraph about your source,
  and the page doesn't ask about it.
- **A revised draft can give one source's details to another** without asking, if like sentences
  are edited and swapped, or a new paragraph follows an edited one.
- **Linking another source in ahead of an unlinked pronoun takes it** from the source who had it.
- **A headline with no blank line under it** is read along with the next line.
- **Phrases don't follow a kind that has two rows.** If you retype both, its phrases under Wording
  stop meaning those people, with no notice.
- **A limit that you've typed is dropped** if you press another source's link button before Enter or
  Tab. And pasting a passage that you cut before removing its source brings them back, with a limit
  of 5.

**These can change what a story says,** so reread each sentence that a card changes:

- **A card rewords ordinary words that it takes for details.** "Patients with MS" becomes "patients
  with Mx", "man-made" becomes "person-made", and "non-nurse" becomes "non-employee". A department
  called "news" takes the "new" from "the new files", and a role called "DO" rewrites "to do".
- **Another person can become your source.** "She told the director, and she shredded the charts"
  can end "and the source shredded the charts".
- **A cut can take a preposition that's needed,** so "spoke of oncology patients" becomes "spoke
  patients".
- **A card leaves a kind's leading "a" behind, or drops its own.** It can write "was hired a.", "a
  nurse in A" for "A and E", and "joined while ago".
- **A cut can show that something has gone.** It can leave "An-trained nurse", "A, 34-year-old
  nurse", "The nurse, 34 saw it", or "[]" for your own words in square brackets. After "U.S." or a
  dateline, it can leave a comma or give no capital.
- **The English can be wrong.** After a dateline, a wrapped line, or a colon and a quotation mark, a
  card can get "a", "an" or a capital wrong. It can write "told the source’s nothing", and "two
  employee" if the table says "Nurses".

## Where the brief was silent

- The crowd has to be *more* than the limit, and each source has a limit of their own.
- People whose kind or gender you don't know are never in the count. They show as "might fit".
- Cells that differ only by a sign, such as "<5 years" and ">5 years", are taken as not known until
  you put the difference in words. A head count that you clear is 0. A head count or a limit that's
  refused asks for a whole number, and stays as it was.
- A phrase is found in the singular or the plural, but not across a long dash that it doesn't have
  itself, nor a stop, comma, colon or round bracket that has a space beside it. Rows for "midwife"
  and for "midwives" are separate kinds, since that plural is irregular.
- Nor is it read across an ellipsis, "[…]", "--", or a hyphen or dash with a space on each side,
  unless it has such a mark or a hyphen there itself. So words after one of those, or after a blank
  line, change no earlier detail. That's only tested, on drawn tables.
- A phrase is read across one line break, since pasted text is often wrapped. So leave a blank line
  under a headline, or one that ends in "assistant" joins a line that begins with "Managers".
- A line of only spaces or tabs is a blank line.
- Gendered words such as "mother", "businesswoman" and "waitress" are built in, and always keep
  their meaning. "Wife" and "daughter" aren't, since they're too often someone else. A phrase that
  you add for a gender counts as "mother" does, and is reworded as "person" or "people".
- A word that's also a kind of staff gives both details. If the kind is "waitress", add "server" for
  it under Wording, or the page won't know that the rewording still names the job.
- While a column has a kind with the name of one of its phrases, the phrase means only that kind,
  and Wording says so. Its old meaning returns when the kind goes. A phrase and a kind under
  different columns give both details.
- When you retype a kind's only row as a new kind, its phrases follow, which suits a typo. The page
  says which ones, and one Undo takes it back. It's proved that the report has every phrase that's
  given a new kind. Showing that report is only tested.
- A leading "A" is taken for an article, unless another kind has another letter there, as "B wing"
  does.
- Where a source's phrases overlap, the new words for the last replace them all.
- A count of 0 is a warning, since it means a wrong link or a gap in the head counts.
- An unlinked pronoun counts toward the last source before it, and any source in its sentence, until
  you link it or say that it's about someone else. Any other unlinked detail counts toward nobody,
  and the page asks who it's about. "They" tells the page nothing.
- If you link another source in ahead of an unlinked pronoun, it goes to them without asking, as a
  reader would take it.
- Text that's typed at the edge of a source's passage joins it, as far as the next line break.
- A passage can be about several sources. There are at most 26, known only by letters.
- In a story of over about 1,000 words, suggestions wait for a pause in your typing.

## The code

It's in site/src, where each file's tests are beside it. The lemmas about counts are in proofs/
there, and site/reassurance.stet checks the page's words.

| Job | Files |
|-|-|
| Counting | crowd, verdict, workplace, series, assessment |
| Reading a story | glyphs, words, gendered, prose, mentions, clues |
| Editing | story, picking, typing, drafts, alignment, revision, spelling, someone_else, standing_text, highlights |
| Rewording | quote_marks, quotations, grammar, cuts, rewording, pronoun_links, suggestions, advice |
| State | notebook, example, saved, desk, retyping |
| Views | app and the rest, with the crowd's layout in spiral |

The page uses Stet's look, data table, undo, dialogs, toasts, tabs, menus, tooltips, comboboxes,
uploads and icons. It leaves out these parts:

- **code_view's field** is for code. It marks lines and columns in one way, and the story needs
  prose with a color for each source.
- **data_table** isn't used for the published stories, which are a list to pick one from. They're
  tabs.
- **diff_view** compares whole documents, and a suggestion is a few words on a small card.
- **panes** keep their arrangement at any width, and these columns have to stack on a phone.
- **shortcuts' listener** leaves Ctrl+Z to a text field, whose own Undo knows nothing of links. Only
  its names for keys are used.
