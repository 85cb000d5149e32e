# Unnamed

Unnamed is a news story editor for a reporter who has promised not to name a source. "A manager",
"she" and "joined last spring" each look harmless, but between them they may fit one person. You
enter rough numbers for the kinds of staff at a workplace, and say which sentences are about your
source. The page adds up the details, warns you when too few people fit them, and offers broader
wording. A count is never a promise, so read the [limits](#limits) before you rely on one.

It's a web page with no server, and it reads English. It's written in Stet, and `stet run --watch`
serves it at http://127.0.0.1:8080.

## A first story

The page opens on a made-up story. Press **Start your own**, and then:

1. Under **Head counts**, press **Add a row** for each of these. Leave the other cells as they are.

   | Role | Department | Women | Men |
   |-|-|-|-|
   | nurse | oncology | 2 | 1 |
   | nurse | intensive care | 9 | 3 |
   | porter | oncology | 4 | 7 |

2. Under **Your story**, write `A nurse in oncology saw the charts.` With the caret in that
   sentence, press the **Source A** button just above the story.
3. The page shows "3 of 26 fit Source A". That's within the limit of 5, so it warns "Too few people
   fit", and offers two cards under **Broader wording**.
4. The first card strikes out "in oncology", and says that 15 would fit. Press its **Use this**. The
   story becomes `A nurse saw the charts.`, and the count is 15.

The page only knows your kinds of staff and its built-in gendered words. Under **Wording**, you can
add synonyms ("trucker" for driver), broader phrases ("supervisor" for manager or shift lead), and
your own phrases for a woman or a man ("bride").

Once a story has run, press **Start a follow-up**. The story moves to **Published**, where it goes
on counting, and you get an empty draft. You can also paste in a story there that ran elsewhere.

## The words used here

- A **kind** is what you type in a cell of the head counts, such as "nurse" or "oncology". A
  **detail** is a kind, a phrase from Wording or a gendered word, where a story uses it.
- A **link** says that some words, its **passage**, are about a source or about "Someone else".
- A source's **count** is how many of the staff, their **crowd**, fit all of their details. Their
  **limit** is the highest count that gets a warning.
- A **card** offers one rewording, with the count that it would give. It **cuts** a detail if it
  puts nothing in its place. The **last resort** is a card that drops every detail.
- A **stretch** is as much of a sentence as can't really be two. It ends at any line break, and at
  "U.S." before a capital.
- A **paragraph** ends at a blank line, except under Pasting over text.

## What's proved, and what's only tested

**Reading English is only tested.** That means finding details, sentences, stretches and quotations,
and deciding which spellings name the same kind. So if the page misreads, a count can be too high or
a quotation can be changed unmarked. From what it has read, and for calls that don't panic, these
are proved, with the exceptions that the rules below give:

- **A count is the number known to fit every detail** in the source's passages, and each unlinked
  pronoun for which they were the last source spoken of. It takes in each published story, read on
  its own. The staff are your table's, and a detail that's nobody's is listed to ask about.
- **Adding a detail, or a link to that source, never raises their count.** Nor does adding text, if
  each old detail is still found in the same words and each pronoun's sentence is still whole. That
  leaves out adding to a "Someone else" passage, and pasting back what you cut.
- **A count at or under the limit is a warning.** Apart from comments and one claim, the page's
  files never have "safe" or another word from site/reassurance.stet. Other phrasings aren't caught.
- **Links stay on their words** as you link, unlink, add text or remove a source, and on the letters
  A to Z and digits outside any edit. The page finds the edit that you made. What you cut and paste
  gets its links back, though over other text that's only proved of whole sentences. "Someone else"
  takes no source's link outside the stretch clicked.
- **A card's button saves the draft that has its count.** It changes only the source's details and
  what's allowed beside them, which for a cut is only proved of ASCII. It lists each, strikes out
  only the draft's words, keeps the other links, and brackets any change to a quotation.
- **There's a card if dropping every detail would do,** and none if the details clash, which is just
  when the page chooses the note that says so.
- **Publishing changes no count,** and no writing, linking or card changes a published story's text.
  No count is above what those stories leave. Apart from the last resort, whatever a card replaces
  has a detail that they haven't given.
- **Erasing, a follow-up and removing a published story each need a yes,** and the report on a
  retyped kind has each phrase that follows it.

That a card has the right count, allows for each detail that it leaves and moves no pronoun is
**checked on every search**, which reads each candidate back and drops it if it falls short. That
the last resort moves no pronoun, and that tracing a paste gives the text that you entered, are
checked on every call.

**The rest is only tested,** much of it on stories and tables that are drawn at random. That
includes which new words a card puts in, how a cut is tidied, the links on text that's pasted over
other text, and characters that don't show. It also includes what the views are passed and draw,
what the browser reports of an edit, remembering the last cut, Undo, storage and backups.

## Rules

### Counts

- A count combines all that the draft and the published stories say about a source. More details
  never raise it, and their order and repeats don't matter.
- People whose kind or gender you don't know are never in the count. They show as "might fit".
- Each source has their own limit, and the crowd has to be *more* than that. A count of 1 is always
  a warning, and so is 0, since it means a wrong link or a gap in the head counts.
- The page never declares a source safe. Above the limit, it says what the count leaves out.
- An unlinked pronoun counts toward the last source before it, and any source in its sentence, until
  you link it or mark it as someone else's. "They" tells the page nothing. Any other unlinked detail
  counts toward nobody, and the page asks who it's about.

### Head counts and Wording

- A head count that you clear is 0. A head count or a limit that's refused asks for a whole number,
  and stays as it was.
- Cells that differ only by a sign, such as "<5 years" and ">5 years", are taken as not known until
  you put the difference in words.
- A leading "A" is taken for an article, unless another kind has another letter there ("B wing").
- Gendered words such as "mother", "businesswoman" and "waitress" are built in, and always keep
  their meaning. "Wife" and "daughter" aren't, since they're too often someone else. A phrase that
  you add for a gender counts as "mother" does, and is reworded as "person" or "people".
- A gendered word that's also a kind gives both details, and so do a phrase and a kind under
  different columns.
- While a column has a kind with the name of one of its phrases, the phrase means only that kind,
  and Wording says so. Its old meaning returns when the kind goes.
- When you retype a kind's only row as a new kind, its phrases follow, which suits a typo. The page
  says which ones, and one Undo takes it back.

### Finding details

- A phrase is found in the singular or the plural. Rows for "midwife" and for "midwives" are
  separate kinds, since that plural is irregular.
- It's read across one line break, since pasted text is often wrapped, but never across a blank
  line. That's any line of only spaces, tabs or characters that don't show.
- Unless it has such a mark there itself, it isn't read across a long dash, nor a stop, comma, colon
  or round bracket that has a space beside it.
- Unless it has such a mark or a hyphen there, it isn't read across an ellipsis, "[…]", "--", or a
  hyphen or dash with a space on each side. So words after one change no earlier detail.
- The soft hyphen, the zero-width space and the word joiner don't show, and count for nothing in the
  story, the head counts and Wording. The ligatures U+FB00 to U+FB06, such as "ﬁ", are read as their
  letters. None of these changes a count, and your text stays as you entered it.

### Sentences and quotations

A sentence ends at a blank line. It also ends at a full stop, "!" or "?" before a space or a line
break, unless the next word is in lower case. The space may be a tab, a no-break space or a thin
one, but not U+3000 or U+1680. Closing quotation marks, brackets and footnotes such as "[1]" may
come after the stop. Otherwise it runs on past only these:

- a shortened month before a number, as in "Jan. 5"
- "a.m." or "p.m." before a weekday or a month
- "Gov.", "Sen.", "Rep.", "Prof.", "Mr.", "Ms.", "Mrs.", "Mx.", "Dr.", "St." and "U.S."
- one line break, unless that line ends a sentence

A quotation runs from its opening mark to its closing mark or a blank line, whatever line breaks or
inner quotations it holds. Its marks may be single or double, curly or straight. It may open again
at the start of a line, and one mark then closes it.

### Linking

- A link button acts on the selected words, or else on the sentence that you clicked. The page
  underlines what it has picked.
- With nothing selected, "Someone else" marks the stretch that you clicked, and the rest of its
  sentence, stopping short of any other stretch that a source has any of.
- A passage can be about several sources, but not about both a source and someone else. Apart from
  that, linking, unlinking or removing a source changes no other link.
- There are at most 26 sources, known only by letters. Removing one unlinks them in every story.
  Whoever next gets their letter has no passage, not even one that you cut earlier.

### Typing and moving text

- The page finds the very edit that you made, if the caret is just after it and you replaced the
  selection, or only added or deleted text with nothing selected.
- Words outside the edit keep exactly their links, even if a paste cuts or adds a copy of their
  sentence. The exception is the rest of a sentence that you paste over in part, within its line.
- Text that's added inside a source's passage is theirs. So is text at its edge, as far as the next
  line break.
- Text that's typed or newly pasted inside a "Someone else" passage is marked too. Text that
  replaces all of one, or runs past its edge, isn't, though a sentence that keeps most of its words
  keeps the mark on those. A light edit to one of its sentences in a longer draft stays marked.
- The page remembers both your last cut and your last deletion, until a reload. Dragging does what
  cutting and pasting does, and the blanks at the ends of what's moved needn't be the same.
- A whole sentence that has links has exactly those wherever it's moved, "Someone else" included,
  unless it's one character. Where the page can't know, as at "U.S.", an ellipsis or a line with no
  stop, a cut is taken to end a sentence unless the next word is in lower case.
- Other moved text joins the passage that it lands in. If it's 8 bytes or more, it also gets its own
  sources back, wherever it wasn't marked as someone else's.

### Pasting over text

You can paste a revised draft over the old one, or over any part of it. **Here a paragraph means a
line,** so any line break ends one, and ends a sentence too.

- A sentence that stands word for word, once in the replaced text and once in the pasted text, keeps
  exactly its links, wherever it now is.
- Copies of a repeated sentence are matched in order, unless they're in paragraphs that haven't
  changed. If a copy was added or deleted, they go by their places among the other sentences. Where
  that doesn't settle it, the last copy is the one that came or went.
- A sentence is lightly edited if most of its words are the same. Those keep exactly their links,
  whatever was cut or added around it, and its new words join the passage that they're in.
- In a heavier rewrite, links follow the words that are left, unless most of what you pasted is new.
  A source's sentence that's split in two, or rewritten where it stands, stays theirs.
- Paragraphs that are added between unchanged ones are linked to nobody, whatever their words. So
  are those before an unchanged first paragraph, or after an unchanged last one.
- A paragraph isn't new if its sentences are old. One that you didn't select keeps its links, and a
  moved one brings them. So does one that shares most of its words with a sentence that's gone from
  elsewhere, since it's taken to have been edited and moved.
- No link is left on only a stray stop or space. A single pasted character is taken to be typed.

### Cards

- A source with a warning gets a card if dropping all of the draft's details would be enough, unless
  their details clash. In a story of over about 1,000 words, cards wait for a pause in your typing.
- Details clash if they give both genders, or phrases under one column that have no kind in common.
  The page then quotes those words, since a rewording could turn another person into your source.
- A card's count is what the page gets by reading the reworded draft and the published stories from
  scratch, and it's above your limit. It's never above the number who fit any one detail that the
  card leaves or broadens, apart from details that overlap.
- Its button applies that very rewording, and changes nothing else. If an edit has put the card out
  of date, it does nothing.
- A card replaces only the source's details, and none in part. Beside each, it may change an "a" or
  "an", the next word's first letter, and characters that don't show. Where details overlap, as in
  "night shift lead", the new words for the last replace them all.
- It shows every word that it takes out, and strikes out only the draft's own. Changes that differ
  only by capitals or a leading article share a line.
- No word enters or leaves a quotation without square brackets, unless it's inside your own. A cut
  in a quotation puts "[…]" for the detail alone. Words after a closed one get no brackets.
- Other words keep their links, and the new words get those of all that they replace.
- Each pronoun that's left counts toward the same sources as before. If there would otherwise be no
  card, one may link a pronoun to those sources, and says so.
- The last resort is offered if no other card works. It has the usual words and cuts, unless they'd
  give a new detail or hand the source a pronoun that's nobody's. Then "[…]" takes each detail's
  place, after a blank line if the detail ran across two sentences.

### Cuts

When a card cuts a detail, it tidies the sentence too. It takes only these, and cuts that are side
by side are tidied as one.

- **The preposition goes:** "in", "on", "at", "from", "of", "with" or "since" just before the
  detail, with any "the" between them. It's never taken from another of the source's details.
- **It stays if the detail describes the next word,** as in "from the oncology ward". That's taken
  to be so before "ward", "unit", "team", "department", "office" or "staff", or the start of a kind,
  a phrase or the words that fit everyone in the first column. Plurals count, and no punctuation may
  come between. It also stays before "oncology’s" or "oncology-trained".
- **Stray commas go:** the one after words that began a sentence, both round them, and one between
  them and the sentence's end. So does one that's left against a bracket, a colon, a semicolon, a
  long dash, or a quotation that ends in a comma.
- **Empty round brackets go,** and no space is left doubled or before punctuation. A pair of dashes
  stays, as does the stop of a sentence that's wholly cut.
- **A cut looks across** ordinary spaces, no-break ones (U+00A0), tabs and one line break. So it
  leaves the "in" of "in oncology" if the space is a thin one (U+2009).
- **The next word gets the capital** if the cut began a sentence, but not on a wrapped line, nor if
  that word opens a quotation. It keeps exactly its links, unless only the bare detail was cut, as
  in "Female nurses". It then takes the detail's place, and its links as well.

### Published stories

- Each story is read on its own, with today's head counts and Wording. So no phrase, quotation or
  pronoun carries into the next. You can change its links, but never its text.
- Starting a follow-up publishes the draft with its links, unless it's blank. It keeps the head
  counts, Wording and limits, and changes no count.
- No count is above what the published stories alone give. If that's at or under your limit, there's
  no card, and the page says that rewording can't take back what's printed.
- Apart from the last resort, whatever a card replaces has a detail that isn't out yet. A detail is
  out if it's been published about the source, or if the published ones leave nobody who doesn't fit
  it, as "manager" does for "supervisor".
- The page asks about their unlinked details too, and says how many sentences are waiting.
- Stories are numbered in the order that you entered them, and move up when one is removed. A detail
  or a clash gives its stories' numbers. A detail is listed once, and a press finds its next place.

### Your work

- It's kept in the browser, unencrypted, until you erase it from the menu. The page makes no
  requests, and package.stet bars its code from the network's ports. It opts out of the browser's
  translation, which could send the story off the device.
- If the page can't read saved work, it opens the example, and says so until you dismiss the notice.
  You can download the old text, unchanged, from the notice or the menu. It's kept whatever you
  type, until you erase everything.
- The page asks before erasing, starting a follow-up or removing a published story. It also asks
  before a new story, the example or a backup replaces all your work, published stories included.

## Limits

### These can hide a warning

Check what the page has underlined, and what it says a reader learns.

- Signs and endings are ignored in a story. "<5 years" or "less than 5 years" is read as the kind
  "5+ years". Rows for "2010" and "2010s" are added together, and so are "1.5 years" and "1-5
  years". Under Wording, adding ">5 years" deletes "<5 years" with no notice. Use words instead.
- A leading "a" or "A" is dropped. Rows for "a year ago" and "years ago" are added together, "ten
  years ago" is read as "a year ago", and "the late shift" as "A shift".
- A kind is found inside words that mean something else, as "clinical" is in "non-clinical", and
  "five years" in "twenty-five years".
- A kind is only looked for as its first row spells it. With "St Mary’s" above "St. Mary’s", the
  second spelling isn't found in the story. Nor is "Sales - East" under "Sales East".
- Added words can raise a count by changing a detail, as when "manager" becomes "assistant manager".
  A headline that ends in "assistant" joins the next line's "Managers", so leave a blank line.
- An ordinary word can be read as a detail. "MS" or a department called "maternity" makes the source
  a woman, and "man-made" a man. But "a wife and a mum" gives no gender.
- Other characters that don't show can hide a word, as the U+FE0F that ends "⚠️" does to a "She"
  just after it.
- If a kind is "waitress", add "server" for it under Wording, or the page won't know that the
  rewording still names the job.
- Phrases don't follow a kind that has two rows. If you retype both, its phrases under Wording stop
  meaning those people, with no notice.
- The page knows no dates, so "last spring" in an old story means the kind that it names today. It
  also knows nothing of a published story that you haven't entered.
- An unlinked pronoun can change hands without your being asked. It does if you link or move another
  source's passage in ahead of it, or part it from a source who comes later in its sentence.
- "Sgt. Lee" splits a sentence, so a pronoun before it can go to an earlier source. And "on Main St.
  The nurse" joins two, so select the words instead of clicking.
- New text inside a "Someone else" passage is hidden, even a whole paragraph about your source, and
  the page doesn't ask about it.
- A limit that you've typed is dropped if you press another source's link button before Enter or
  Tab. Pasting what you cut before removing its source brings them back, with a limit of 5.

A revised draft can also give one source's details to another without asking:

- A sentence that was both edited and moved is only traced if no other such sentence is like it, and
  all of it was selected. Otherwise it can lose its link, or take that of the text in its place.
- Sentences side by side that share most of their words can be mistaken for each other. If one is
  cut, the page takes the edited one to be the closer in wording, or in a tie the first.
- A sentence that's split or heavily rewritten beside a cut can take the cut text's links on the
  words that they share.
- A new line beside one that was edited or cut is read as part of that edit, and can take its link.

### These can change what a story says

Reread each sentence that a card changes.

- A quotation with no marks isn't found, such as one that's set off as a block, and nor is one in
  « » or „ “. A card changes it with no brackets. So does a later card, in a quotation that the last
  resort has ended with a blank line.
- Where a mark could be read either way, a card uses brackets. The mark in "the ‘bosses’ knew" could
  be an apostrophe, and the one in "the '90s" could open a quotation. Your own words after either
  can get brackets, as far as the next blank line.
- A detail that runs across a quotation mark, as in "night “shift", takes the mark with it.
- Another person can become your source, unless their details clash, so mark them yourself. "She
  told the director, and she shredded the charts" can end "and the source shredded the charts".
- A card rewords ordinary words that it takes for details. "Patients with MS" becomes "patients with
  Mx", "man-made" becomes "person-made", and "non-nurse" becomes "non-employee". A department called
  "news" takes the "new" from "the new files", and a role called "DO" rewrites "to do".
- What a detail describes is a guess. "A nurse from the oncology clinic" becomes "a nurse clinic",
  and "spoke of oncology patients" becomes "spoke patients". "One of the female oncology nurses"
  loses "of the" along with "female". And "In oncology nurses saw it" becomes "In nurses saw it".
- A card leaves a kind's leading "a" behind, or drops its own. It can write "was hired a.", "a nurse
  in A" for "A and E", and "joined while ago".
- A cut can show that something has gone. It can leave "An-trained nurse", "A, 34-year-old nurse",
  "The nurse, 34 saw it", or "[]" for your own words in square brackets. After "U.S." or a dateline,
  it can leave a comma or give no capital.
- The English can be wrong. After a dateline, a wrapped line, or a colon and a quotation mark, a
  card can get "a", "an" or a capital wrong. It can write "told the source’s nothing", and "two
  employee" if the table says "Nurses".

### Other limits

- The search for cards is bounded, so it may miss the gentlest rewording.
- A long story is slower if it has no blank lines, and slower still with no full stops.
- Typing doesn't read the published stories again, but it saves them with the draft. Measured by
  hand, twenty of 1,350 words add about 5 ms to a keystroke, and two hundred about 55 ms.
- Stet's pages are experimental, and this one has only been tried in Chromium.

## The code

`stet prove` proves the claims, `stet test` runs the tests, some of them in Chromium, and
`stet release` writes the site to site/dist. The code is in site/src. Start with notebook.stet,
which holds all of a reporter's work. The top of prose.stet says what each unit of text is for.

| Job | Files |
|-|-|
| Counting | crowd, verdict, workplace, series, assessment |
| Reading a story | glyphs, words, gendered, prose, mentions, clues |
| Linking | story, picking, highlights |
| Following an edit | typing, with splices to find the edit and clipping to remember a cut |
| Tracing a pasted draft | tracing, drafts, revision, alignment, word_diff, spelling, someone_else, standing_text |
| Rewording | quote_marks, quotations, grammar, cuts, rewording, pronoun_links, suggestions, advice |
| State | notebook, example, saved, desk, retyping |
| Views | app, and for its tabs editor, published, head_counts and wording_tab. The other files are their parts, with the crowd's layout in spiral |
| Proofs | Claims stand beside their code. The lemmas about counts are in proofs/, and site/reassurance.stet checks the page's words |

### The tests

They're in site/src too, in files that end in .tests.

- A file with a module's name, such as cuts.tests, tests that module. A view's tests open the page.
- A file with another name follows one subject through several modules. Those about pasting over
  text begin with "pasting", and moving.tests has cutting and dragging. The cards that cut a detail
  are in cut_cards.tests and cuts_in_any_draft.tests.
- helpers.tests, page_helpers.tests and pasting_helpers.tests hold what the others share.
- A test with parameters runs on values that are drawn at random. The drawn_ files hold only helpers
  for those, and drawn_links.tests has the one way to turn drawn passages into a linked story.

### Stet's parts

The page uses Stet's look, data table, undo, dialogs, toasts, tabs, menus, tooltips, comboboxes,
uploads and icons. It leaves out these parts:

- **code_view's field** is for code. It marks lines and columns in one way, and the story needs
  prose with a color for each source.
- **data_table** isn't used for the published stories, which are tabs to pick one from.
- **diff_view** compares whole documents, and a suggestion is a few words on a small card.
- **panes** keep their arrangement at any width, and these columns have to stack on a phone.
- **shortcuts' listener** leaves Ctrl+Z to a text field, whose own Undo knows nothing of links. Only
  its names for keys are used.
