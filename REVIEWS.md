# Reviews

Each review describes the page as it was then. The first one's bugs 2 and 3 and the second one's 1
to 3 have been mended since. The owner has decided that the other findings stay as they are, and
README.md gives those that can hide a warning or change a story's meaning, under Known limits.

## 2027-01-09, of 002a3cd

I read the rules' code and claims, and tried about 60 awkward sentences on the cards. In Chromium I
tried odd head counts, phrases and limits, revised drafts, damaged backups and saved work, full
storage, two tabs, and replacing the work and undoing that. Storage, backups, Undo and limits held
up. Opening, editing and pasting over a 10,000-word story with 8 sources took 6 s in all, or 80 s
if it had no line breaks. Nothing panicked.

Each bug was seen on the page in Chromium. Unless it says otherwise, the whole draft is linked to A,
the limit is 5, and the staff are TICKET.md's 28. ⏎ is a line break.

### Bugs, worst first

**1. A phrase is taken for another that differs by a sign or an ending, and the warning goes.**

- Joined has "under five years" (1 person) and "over five years" (40). The draft is "The source has
  been there <5 years." Under Wording, add "<5 years" for the first kind, and A is 1. Then add
  ">5 years" for the second. A should stay 1, and both phrases should be listed. **"<5 years" is
  deleted with no notice, and A is 40, "Above your limit".**
- Joined has "under 5 years" (1) and "5+ years" (40). "The source has been there <5 years." and
  "… less than 5 years." each give **40**, which is just the people whom they rule out. They should
  give 1, or not be counted as a detail, so that she can see that the page has missed them.
- Rows "2010" (1) and "2010s" (40) are added together, so "The source joined in 2010." gives **41**.
  So are "1.5 years" (1) and "1-5 years" (40). Each should give 1, or a note that the page can't
  tell them apart, as two cells that differ by a sign do.

**2. A phrase is read across a dash, an ellipsis, a bracket or a blank line, and the count rises.**
Role has "assistant" (1) and "assistant manager" (20). "The source is an assistant." gives 1. Each
of these should too, since SPEC.md says that adding a detail never increases the count, and
README.md that a phrase isn't found across a stop, bracket, long dash or blank line. Each gives
**20, "Above your limit"**:

- `The source is an assistant – managers never asked.` So do ` - ` and ` -- `, though ` — ` gives 1.
- `“I was only an assistant… Managers never asked.”` So does `assistant […] Managers`.
- `Charts changed, says assistant⏎ ⏎Managers never asked.`, where the blank line holds one space.
  That's so even if the first line was linked, and showed 1, before the rest was added.

**3. Words leave a quotation with no square brackets.** TICKET.md says that must never happen. In
each of these, the card that shows 17 should leave "in […]". It **cuts "in oncology" unmarked**:

- `“I saw the charts.⏎Nobody in oncology was told.⏎⏎“It was wrong,” the nurse said.` This is the
  usual way to quote two paragraphs, in wrapped text.
- `‘The nurses’ station in oncology was empty.⏎⏎‘Nobody came,’ the nurse said.`
- `“I saw the charts.⏎They called it “the purge” in oncology.⏎It was wrong,” the nurse said.`
- `The nurse said—"[they] knew in oncology."`
- `‘I saw the charts.⏎Nobody in oncology was told,’ the nurse said.`

New words go in unmarked too. With `“I saw the charts.⏎I was a nurse in oncology then.⏎⏎“It was
wrong.”`, the card that shows 14 has her say "I was an employee". README.md gave the rule that lets
the wrapped ones through, but the ticket has no exception for them.

**4. A cut that began a sentence leaves its comma, or gives no capital.** By the ticket's item 3,
the card that shows 17 should leave "A nurse …" in each of these.

| Draft | What it leaves |
|-|-|
| `'We saw it.' In oncology, a nurse agreed.` | `'We saw it.', a nurse agreed.` |
| `It began in the U.S. In oncology, a nurse saw it.` | `It began in the U.S., a nurse saw it.` |
| `LEEDS – Last spring, a nurse saw it.` | `LEEDS –, a nurse saw it.` |
| `LEEDS — Last spring, a nurse saw it.` | `LEEDS — a nurse saw it.` |

**5. A cut leaves empty square brackets in a quotation.** For `“We saw it [last spring],” the nurse
said.`, the card that shows 17 should leave "[…]", as the ticket says, or else no brackets. It
leaves `“We saw it [],” the nurse said.`

**6. A cut at a wrapped line leaves the wrong article.** `An oncology⏎nurse saw it.` should become
"A nurse", as it does on one line, since README.md says that a cut reads across one line break. It
becomes `An⏎nurse saw it.`

### For the owner to decide

These follow a ticket or a limit in README.md, and I saw each one. Should any be mended?

They can hide a warning:

- **A paragraph that's put inside a "Someone else" passage is hidden.** "The nurse works in
  oncology.", pasted between two of a spokesman's sentences, left A at 17, and nothing was asked.
- **A revised draft can give one source's details to another.** Two like sentences about A and B
  were lightly edited and swapped, and the counts went from 14 and 12 to 12 and 14. A new paragraph
  about A, after an edited one of B's, went to B. Neither brought a question.
- **Linking B's sentence ahead of an unlinked "She" takes it from A.** A went from 2 to 3, which
  ended the warning at a limit of 2.
- **"The nurse is a wife and a mum" gives no gender,** so it showed 21 where 1 nurse is a woman.
- **A headline with no blank line under it** joined "assistant" to "Managers", for 20 in place of 1.

They can change what the story says:

- **The guess about prepositions breaks common sentences.** "A nurse spoke of oncology patients"
  became "A nurse spoke patients", and "In oncology nurses saw it" became "In nurses saw it".
- **Other cuts show that something has gone:** "An oncology-trained nurse" became "An-trained
  nurse", and "The nurse, 34, in oncology, saw it" became "The nurse, 34 saw it".
- **A quotation that's set off as a block,** with no marks, is cut without brackets.
- **Another woman in the passage becomes the source.** "She told the director, and she shredded the
  charts" ended in "and the source shredded the charts".
- **The English can be wrong.** "Told her nothing and cut her on-call pay" became "told the source’s
  nothing and cut the source on-call pay", and "Two nurses" became "Two employee".

And a department called "maternity" always means a woman. With one man there, "The source works in
maternity. He saw it." showed "Nobody is known to fit", and no card.

## 2027-01-09, a second review, of cb9e631

I looked where the first didn't: dragging text, input methods, the browser's own Undo, double
clicks, which sentence a click picks, typing kinds into the table, and the new words that cards
write. I left its bugs alone, and no code has changed since.

These held up in Chromium: input methods, Undo after erasing, double clicks, and the example pasted
back wrapped at 60 to 80 columns with any one paragraph moved. A table of 400 rows, and a story of
400 paragraphs with 26 sources, each opened in under 1 s and took under 0.3 s a keystroke. Nothing
panicked in 3,700 random presses and edits on the page, or in tens of thousands of drawn pastes and
searches for cards in a test.

Each bug was seen on the page in Chromium. Unless it says otherwise, the whole draft is linked to A,
the limit is 5, and the staff are TICKET.md's 28. ⏎ is a line break.

### Bugs, worst first

**1. Dragging a paragraph loses its links, and the warning goes.** README.md says that links follow
when you move a passage, and they do with cut and paste.

- In the example, triple-click "The manager, who joined last spring…", and drag it to the blank line
  above "She kept copies". It should stay A's, and A should stay 1. **It has no link, and A is 6,
  "Above your limit".** The page asks about it as if it were new.
- Select just that paragraph's text, and drop it at the start of "A driver said". **It's now B's
  alone, A is 6, and nothing is asked.** The spokesman's paragraph, dropped at the start of A's,
  lost "Someone else" and became A's.

A sentence that's dragged from the middle of a paragraph keeps its links.

**2. A sentence is ended at "Jan.", "a.m." or a wrapped line, and its pronoun goes to another
source.** With the example's staff, write `A driver saw the logs.⏎⏎After she came in on Monday, the
manager in dry goods saw them too.` Click "driver" and link it to B, then click "manager" and link
it to A. A is 4, with a warning. It should be 4 too with `on Jan. 5,` or `at 5 a.m. Monday,` or
`on Monday,⏎`, since README.md counts a pronoun toward any source in its sentence. Each links only
the end of the sentence, and gives "she" to B alone. **A is 10, "Above your limit", and nothing is
asked.** "Gov. Lee" splits a sentence in the same way.

**3. "This sentence" can be two, so marking a spokesman's unlinks the source's.** The draft is
`A nurse saw it.⏎⏎A spokesman said, 'We deny it.' The nurse works in oncology.`, with the first and
last sentences linked to A, who is 3. Click "spokesman" and press "Someone else". A should stay 3, as
it does after "A spokesman denied it." **The last sentence is marked too, and A is 17, "Above your
limit".** It's the same if the spokesman's sentence ends in "the U.S." or "it.[1]", or has a
no-break space after it.

**4. The "a" of "a year ago" is dropped, which changes counts and breaks cards.** Type these under
Joined, for nurses.

- With "a year ago" (1 person) and "years ago" (40), "The nurse joined a year ago." should give 1.
  **It gives 41,** with no note that the rows were merged.
- With "a year ago" (40) and "a decade ago" (1), "The nurse joined ten years ago." **gives 40,** the
  people whom it rules out. It should give 1, or not be counted as a detail.
- With "a year ago" (1) and "2019" (40), the card should cut the whole phrase. It leaves **"A, the
  nurse joined."** for "A year ago, the nurse joined.", and "was hired a." for "was hired a year
  ago."
- In the example, give Joined "a while ago" as its words that fit everyone. The card writes "who
  **joined while ago**".

**5. A kind isn't found, though the story spells it just as the table does.** The rows are a nurse
in "St Mary’s" (1), a porter in "St. Mary’s" (1) and nurses in "Northside" (40). "A nurse at St.
Mary’s saw it." should give 1, and does if the first two rows change places. **It gives 41, "Above
your limit".**

**6. A card rewords an ordinary word that looks like a detail.** It should leave these words alone,
since they say nothing of the source, and the story is false or nonsense without them.

| Head counts | Draft | What a card leaves |
|-|-|-|
| The 28, with a limit of 2 | `The nurse in oncology treats patients with MS.` | `… patients with Mx.` |
| The 28 | `A nurse in oncology saw the man-made damage.` | `… the person-made damage.` |
| Departments "news" (1), "sports" (40) | `A reporter in news saw the new files.` | `A reporter saw the files.` |
| Roles "DO" (1), "nurse" (40) | `The DO said there was nothing to do.` | `… nothing to employee.` |

The last card lists only "DO", twice. "MS" also makes the source a woman, and "man-made" a man.

**7. New words get the wrong article or capital.** The first review's 4 and 6 are about cuts, and
these are replacements. The rows with "she" have a limit of 2.

| Draft | It should leave | It leaves |
|-|-|-|
| `LEEDS — A nurse in oncology saw it.` | `An employee` | `A employee` |
| `The memo said: “A nurse in oncology saw it.”` | `[An employee]` | `A [employee]` |
| `It was in oncology, said a⏎nurse.` | `an⏎employee` | `a⏎Employee` |
| `The nurse in oncology said that⏎she saw it, as a⏎nurse would.` | `that⏎the source` | `that⏎The source` |
| `LEEDS (AP) — She is a nurse in oncology.` | `— The source` | `— the source` |

**8. A limit that she has typed can be dropped without a word.** In the example, click the last
sentence, type 20 as A's limit, and without pressing Enter press "Source B" above the story. A's
limit should be 20, as it would be had she pressed Tab first. It's still 5.

### For the owner to decide

These follow a rule or a limit in README.md, or are cases that it doesn't settle. I saw each one.

They can hide a warning:

- **A kind is found inside words that mean something else.** With "clinical" (40) and "clerk" (1),
  "a non-clinical job" gave 40. With "five years" (40) and "25 years" (1), "twenty-five years" gave
  40. A card also made "a non-nurse" into "a non-employee".
- **A leading "A" is taken for an article when it's a name.** With "A shift" (40) and "overnight"
  (1), "the late shift" gave 40. With "A and E", a card left "A nurse in A saw it."
- **Some characters that don't show still hide a word.** With U+FE0F, which ends emoji such as "⚠️",
  just before "She", A went from 2 to 3, and nothing was asked.

They can surprise her:

- **Phrases don't follow a kind that has two rows.** Retyping both of the example's "driver" rows as
  "lorry driver" left "trucker" meaning nobody, and "hourly worker" only packers, with no notice.
- **Pasting can bring back a source who was removed.** Cut B's paragraph in the example, remove B,
  and paste. B is back, with a limit of 5 in place of 10.
- **A cut adjective leaves its comma.** "A pregnant, 34-year-old nurse" became "A, 34-year-old
  nurse". The ticket's rules for commas don't cover that.
