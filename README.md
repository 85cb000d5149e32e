# Unnamed

A news story editor that adds up the scattered details about an unnamed source, and warns when
together they describe too few people. "A manager", "she" and "joined last spring" each look
harmless, and between them may fit one person.

It's a web page with no server, written in Stet. Stet's pages are experimental, and this one has
only been tried in Chromium. It reads English.

    stet run --watch    # serves it at http://127.0.0.1:8080
    stet prove          # proves the claims
    stet test           # runs the tests, some of them in Chromium
    stet release        # writes the site to site/dist

## Using it

It opens on a made-up story. Press **Start your own**, and then:

1. Under **Head counts**, give each kind of staff a row, with rough numbers and no names.
2. Write or paste your story. Click a sentence, or select some words, and say which source it's
   about. Links follow their words as you edit, move a passage, or paste in a revised draft.
3. Watch the crowd shrink. When it's down to your limit, the page warns you and offers broader
   wording. One press rewords the mentions, in square brackets if they're in a quotation.
4. Under **Wording**, add synonyms ("trucker" for driver) and broader phrases ("supervisor" for
   manager or shift lead). The page only knows those, your kinds of staff, and gendered words.

Your work is kept in the browser, unencrypted, until you erase it from the menu. The page makes no
requests, and package.stet bars its code from the network's ports.

## Its rules

**Details about one source are combined across the whole story, including pronouns.** It's proved
that each detail found in a source's passages counts against their crowd, and so does each unlinked
pronoun for which they were the last source spoken of. It's proved that changing a span of text
leaves the rest of each link on its words. Finding the details in the text, and working out which
span you changed, are only tested.

**Adding a detail never increases the count.** It's proved that the count is the number of people in
the groups known to fit every detail, that more details never raise it, and that their order and
repeats don't matter. It's proved that those groups add up to the table's total. Matching a cell's
spelling to a kind is only tested, and so is that writing on or linking more never raises a count.
Changing a detail can raise it, as when "manager" becomes "assistant manager", and so can linking a
pronoun's passage to another source.

**Every suggested rewording shows its exact count.** It's proved that each suggestion's count is
what the page gets by reading the reworded story from scratch, and that it's above your limit. That
holds because each candidate is read back, and dropped if it falls short. It's only tested that a
suggestion is found when one exists, and that its English is right. The search is bounded, so it may
miss the gentlest one, and a cut can leave a sentence for you to mend.

**No rewording is offered for a source whose details clash,** by giving both genders, or phrases
under one column that have no kind in common. It's proved that there's then no suggestion, and that
details which do fit somebody never clash. In place of suggestions the page quotes the words, for
you to mark as someone else's, which is only tested. Another person of the same gender or kind isn't
noticed, and nor is one whose details are under other topics than your source's. A rewording would
take them for your source, so mark them yourself.

**The page never declares a source safe.** It's proved that a count at or under your limit is a
warning, that a count of 0 or 1 always is, and that no verdict's wording has "safe" in it. Above the
limit, the page says what the count leaves out.

It's also proved that erasing needs a yes. All that's drawn, along with Undo, saving and backups, is
only tested.

## Pasting over text

A sentence that stands word for word, once in the replaced text and once in the pasted text, keeps
exactly the links that it had, wherever it now is. In one that was lightly edited and not moved, the
words that are left keep exactly their links, whatever was cut or added around it. "Lightly" means
that most of its words are the same. Its new words join the passage that they're in. In a heavier
rewrite, links follow the words that are left, unless most of what you pasted is new. No link is
left on only a stray full stop or space. That's all only tested, and it has these limits:

- **A sentence that was both edited and moved isn't traced,** so check its link afterward.
- **Copies of a repeated sentence are matched in order,** unless they're in paragraphs that haven't
  changed. If a copy was added or deleted, they go by their places among the other sentences, and
  where that doesn't settle it, the last copy is taken to be the one that came or went.
- **Sentences side by side that share most of their words can be mistaken** for each other. If one
  is cut, the page takes the edited one to be the closer in wording, or in a tie the first.
- **A sentence that's split or heavily rewritten beside a cut** can take the cut text's links on the
  words that they share.
- **A single pasted character is taken to be typed.**

**A paragraph that a draft adds between unchanged neighbors is linked to nobody,** whatever its
words. So is one before an unchanged first paragraph or after an unchanged last one, and so are
several together. A source's sentence that's split in two, or rewritten where it stands, stays
theirs. That's only tested, and it has two limits:

- **Beside a paragraph that was edited or cut, a new one is read as part of that edit.** It may have
  been split from it or written in its place, so it can take its link. Check it afterward.
- **A paragraph isn't new if its sentences are old.** A moved sentence brings its links. So does a
  lightly edited one that has swapped places with its neighbor, since either could have moved. A
  paragraph with several sentences may be followed a little further.

New text that replaces the whole of a "Someone else" passage, or runs past its edge, doesn't take
that mark, whether it's typed or pasted. If a sentence keeps most of its words, those stay marked.
What's typed inside such a passage is marked, and so is a light edit to one of its sentences in a
longer draft. That's only tested too.

## Where the brief was silent

- The crowd has to be *more* than the limit, and each source has a limit of their own.
- People whose kind or gender you don't know are never in the count. They show as "might fit".
- A count of 0 is a warning, since it means a wrong link or a gap in the head counts.
- An unlinked pronoun counts toward the last source before it, and any source in its sentence, until
  you link it or say that it's about someone else. Any other unlinked detail counts toward nobody,
  and the page asks who it's about. "They" tells the page nothing.
- Text that's typed at the edge of a source's passage joins it, as far as the next line break.
- A passage can be about several sources. There are at most 26, known only by letters.
- In a story of over about 1,000 words, suggestions wait for a pause in your typing.

## The code

It's all in site/src, where each file's tests are beside it.

| Job | Files |
|-|-|
| Counting | crowd, verdict, workplace, assessment |
| Reading a story | words, gendered, prose, mentions, clues |
| Editing | story, typing, drafts, alignment, revision, someone_else, highlights |
| Rewording | grammar, rewording, suggestions |
| State | notebook, example, saved, desk |
| Views | app and the rest, with the crowd's layout in spiral |

The page uses Stet's look, data table, undo, dialogs, toasts, tabs, menus, tooltips, comboboxes,
uploads and icons. It leaves out these parts:

- **code_view's field** is for code. It marks lines and columns in one way, and the story needs
  prose with a color for each source.
- **diff_view** compares whole documents, and a suggestion is a few words on a small card.
- **panes** keep their arrangement at any width, and these columns have to stack on a phone.
- **shortcuts' listener** leaves Ctrl+Z to a text field, whose own Undo knows nothing of links. Only
  its names for keys are used.
