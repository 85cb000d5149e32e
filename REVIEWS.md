# Reviews

## 2027-01-09, of 002a3cd

I read the rules' code and claims, and tried about 60 awkward sentences on the cards. In Chromium I
tried odd head counts, phrases and limits, revised drafts, damaged backups and saved work, full
storage, two tabs, and replacing the work and undoing that. Storage, backups, Undo and limits held
up. Opening, editing and pasting over a 10,000-word story with 8 sources took 6 s in all, or 80 s
if it had no line breaks. Nothing panicked.

Each bug was seen on the page in Chromium. Unless it says otherwise, the whole draft is linked to A,
the limit is 5, and the staff are TICKET.md's 28. ⏎ is a line break.

### Bugs, worst first

**1. A phrase is taken for another that differs by a sign or an ending, and the warning goes.**

- Joined has "under five years" (1 person) and "over five years" (40). The draft is "The source has
  been there <5 years." Under Wording, add "<5 years" for the first kind, and A is 1. Then add
  ">5 years" for the second. A should stay 1, and both phrases should be listed. **"<5 years" is
  deleted with no notice, and A is 40, "Above your limit".**
- Joined has "under 5 years" (1) and "5+ years" (40). "The source has been there <5 years." and
  "… less than 5 years." each give **40**, which is just the people whom they rule out. They should
  give 1, or not be counted as a detail, so that she can see that the page has missed them.
- Rows "2010" (1) and "2010s" (40) are added together, so "The source joined in 2010." gives **41**.
  So are "1.5 years" (1) and "1-5 years" (40). Each should give 1, or a note that the page can't
  tell them apart, as two cells that differ by a sign do.

**2. A phrase is read across a dash, an ellipsis, a bracket or a blank line, and the count rises.**
Role has "assistant" (1) and "assistant manager" (20). "The source is an assistant." gives 1. Each
of these should too, since SPEC.md says that adding a detail never increases the count, and
README.md that a phrase isn't found across a stop, bracket, long dash or blank line. Each gives
**20, "Above your limit"**:

- `The source is an assistant – managers never asked.` So do ` - ` and ` -- `, though ` — ` gives 1.
- `“I was only an assistant… Managers never asked.”` So does `assistant […] Managers`.
- `Charts changed, says assistant⏎ ⏎Managers never asked.`, where the blank line holds one space.
  That's so even if the first line was linked, and showed 1, before the rest was added.

**3. Words leave a quotation with no square brackets.** TICKET.md says that must never happen. In
each of these, the card that shows 17 should leave "in […]". It **cuts "in oncology" unmarked**:

- `“I saw the charts.⏎Nobody in oncology was told.⏎⏎“It was wrong,” the nurse said.` This is the
  usual way to quote two paragraphs, in wrapped text.
- `‘The nurses’ station in oncology was empty.⏎⏎‘Nobody came,’ the nurse said.`
- `“I saw the charts.⏎They called it “the purge” in oncology.⏎It was wrong,” the nurse said.`
- `The nurse said—"[they] knew in oncology."`
- `‘I saw the charts.⏎Nobody in oncology was told,’ the nurse said.`

New words go in unmarked too. With `“I saw the charts.⏎I was a nurse in oncology then.⏎⏎“It was
wrong.”`, the card that shows 14 has her say "I was an employee". README.md gave the rule that lets
the wrapped ones through, but the ticket has no exception for them.

**4. A cut that began a sentence leaves its comma, or gives no capital.** By the ticket's item 3,
the card that shows 17 should leave "A nurse …" in each of these.

| Draft | What it leaves |
|-|-|
| `'We saw it.' In oncology, a nurse agreed.` | `'We saw it.', a nurse agreed.` |
| `It began in the U.S. In oncology, a nurse saw it.` | `It began in the U.S., a nurse saw it.` |
| `LEEDS – Last spring, a nurse saw it.` | `LEEDS –, a nurse saw it.` |
| `LEEDS — Last spring, a nurse saw it.` | `LEEDS — a nurse saw it.` |

**5. A cut leaves empty square brackets in a quotation.** For `“We saw it [last spring],” the nurse
said.`, the card that shows 17 should leave "[…]", as the ticket says, or else no brackets. It
leaves `“We saw it [],” the nurse said.`

**6. A cut at a wrapped line leaves the wrong article.** `An oncology⏎nurse saw it.` should become
"A nurse", as it does on one line, since README.md says that a cut reads across one line break. It
becomes `An⏎nurse saw it.`

### For the owner to decide

These follow a ticket or a limit in README.md, and I saw each one. Should any be mended?

They can hide a warning:

- **A paragraph that's put inside a "Someone else" passage is hidden.** "The nurse works in
  oncology.", pasted between two of a spokesman's sentences, left A at 17, and nothing was asked.
- **A revised draft can give one source's details to another.** Two like sentences about A and B
  were lightly edited and swapped, and the counts went from 14 and 12 to 12 and 14. A new paragraph
  about A, after an edited one of B's, went to B. Neither brought a question.
- **Linking B's sentence ahead of an unlinked "She" takes it from A.** A went from 2 to 3, which
  ended the warning at a limit of 2.
- **"The nurse is a wife and a mum" gives no gender,** so it showed 21 where 1 nurse is a woman.
- **A headline with no blank line under it** joined "assistant" to "Managers", for 20 in place of 1.

They can change what the story says:

- **The guess about prepositions breaks common sentences.** "A nurse spoke of oncology patients"
  became "A nurse spoke patients", and "In oncology nurses saw it" became "In nurses saw it".
- **Other cuts show that something has gone:** "An oncology-trained nurse" became "An-trained
  nurse", and "The nurse, 34, in oncology, saw it" became "The nurse, 34 saw it".
- **A quotation that's set off as a block,** with no marks, is cut without brackets.
- **Another woman in the passage becomes the source.** "She told the director, and she shredded the
  charts" ended in "and the source shredded the charts".
- **The English can be wrong.** "Told her nothing and cut her on-call pay" became "told the source’s
  nothing and cut the source on-call pay", and "Two nurses" became "Two employee".

And a department called "maternity" always means a woman. With one man there, "The source works in
maternity. He saw it." showed "Nobody is known to fit", and no card.
