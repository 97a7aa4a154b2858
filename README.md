# Contributor Consent Board

This page is for staff who need past contributors' permission to change a product's license. They paste a table of who wrote what, and record each answer. The page then shows which parts of the product are cleared, blocked or cheaper to rewrite, and whom to ask next.

It runs in the browser with no server, and sends nothing anywhere. It's written in Stet, whose pages are experimental, and has only been tried in Chromium.

## The words that it uses

- A **name** is one author or one employer. Its **text** is all of `Ann Lee <ann@x.example>`, and its **title** is just `Ann Lee`.
- A **card** has one name, or several aliases that staff have joined. It sits under its answer: Unasked, Asked, Agreed, Refused or Unreachable. Clicking its title opens its **sheet**.
- A **contribution** is some lines that one name wrote in one file. It needs the consent of its author, and of any employers.
- A **component** is a group of files, usually a folder.

## Try it

Run `stet run --watch`, and open the address that it prints. A first visit shows a made-up project, which your first table replaces.

Click **Paste a table**, paste these rows, and click **Use this table**. If you already have a board, choose "Start a new board, with no answers" first.

    file,author,lines,employer
    core/a.c,Ann Lee <ann@x.example>,500
    net/b.c,Bo Chen <bo@x.example>,300,Acme
    doc/c.md,Cy Diaz <cy@x.example>,200
    cli/d.c,Di Roy <di@x.example>,40

Click **Paste replies**, paste these rows, and click **Record these replies**.

    who,answer,date
    ann@x.example,yes,2027-01-05
    bo@x.example,yes,2027-01-06
    Acme,no,2027-01-07

The overview now shows four components.

| Component | Status | Why |
|-|-|-|
| core | Cleared | Ann has agreed. |
| net | Blocked | Bo has agreed, but Acme has refused. |
| doc | Waiting | Cy hasn't answered. |
| cli | Cheaper to rewrite | Di hasn't answered, and has only 40 lines. |

**Ask next** puts Cy first, and then Di. **Rewrites** has 300 lines that are forced by refusals, and 40 that are cheaper than asking. Tick Bo's box there, as you would once his lines were rewritten, and net is cleared too.

On a real project, you'll also want these:

- The table's dialog has a script that makes the table from git.
- **Aliases** suggests cards to join, and any card's sheet can join another.
- You can drag a card to record an answer, or point to it to see its files. Its sheet lets you keep a note, add an employer or correct a name.
- **Ask next** has two lists to download for a mail merge. **Files** says whom each file still needs. Files and Rewrites can be downloaded as CSV too.
- The board is kept only in this browser, so save backups under **Project**.

## What's proved, and what's only tested

Stet proves, for every board, that a file is cleared only by the consents or rewrites that it needs, and that silence never counts as agreement. It also proves that a join changes no line total and loses no refusal, that adding rows never clears a file, and that a pasted reply makes a card Agreed only by a plain yes. Below, the rules under each **Always** are the ones that must always hold, and they're all proved. Those under **Also** aren't proved.

The proofs are about the functions in site/src/rules. They don't cover an undo, opening a backup or starting a new board, each of which puts another board in this one's place. The compiler also checks which commands may record an answer, mark a list or a rewrite, edit employers, and correct or forget a text, as site/src/app.stet sets out.

The rest is only tested:

- Tests cover reading a table or replies into rows, picking a title or an address out of a text, finding a file's component, and the git script.
- They cover which cards are on the board or found by a search, each card's lines, files, addresses and date, and whether it's under Asked or Unasked.
- They cover the ranking, whom a file still needs, suggested aliases, and the rewrites that are by choice. On generated boards, they compare the ranking with what each yes really clears, and a paste of replies with recording each card by hand.
- They cover saving, backups, undo, several tabs, and opening an older or a damaged board.
- They cover what the page draws and says, including the previews and the reason for setting a reply aside, and what each control passes to the proved functions. That those functions don't panic is only tested too.

## The rules

### Clearance

**Always**

- A file is cleared exactly when each contribution is marked rewritten, or has the agreement of its author and of each of its employers. A component is cleared exactly when all its files are. No file or component is listed twice.
- What isn't cleared is cheaper to rewrite if its open lines are within the limit. Above that, it's blocked if some of them need someone who has refused or is unreachable, and otherwise it's waiting.
- Each line is counted once, as Agreed, Rewritten, Waiting, Unreachable or Refused, and a component's counts are the sums of its files'.
- A contribution's reason for a rewrite is Refused exactly when its author or one of its employers has refused. The overview's Refused lines equal "Forced by refusals" under Rewrites, and its Unreachable lines equal "Unless someone is found".
- Ticking Rewritten changes just that contribution, and no edit changes who wrote how much.

**Also**

- The limit is 50 lines, and staff can change it under Files.
- The list of rewrites gives a file, an author and a count, since the table has no line numbers.

### Answers and aliases

**Always**

- A card is Agreed only if every name on it is. Only recording an answer, by hand or from replies, makes a yes.
- Recording an answer gives it to every name on the card, and changes no other name and no file. A note changes nothing else.
- A join changes no contribution. The joined card has written the lines of both, no other card's written lines change, and all of those add up to the files' lines. A join clears nothing, hides no refusal, and never mixes a person with an employer.
- A card is flagged for a conflict exactly when two of its names have different answers, even Agreed and Unasked.
- While a name shares its card, no edit loses its refusal or that refusal's date. A shared answer, which is one that's recorded for several names at once, can overwrite it only until the card is separated.
- Separating an alias brings back each overwritten refusal on its card, whether that name leaves or stays, and even if the refusal was shared. It has the date of the name's first such refusal. Any other shared yes is taken back, since nobody can tell whose it was. Every other answer stays.

**Also**

- Until staff choose an answer, a card with a conflict sits under the first of Refused, Asked, Unasked and Unreachable that one of its names has. So a join can reopen a file, and move lines out of Agreed.
- A separation's message says who is Refused again.
- Only a move to another column records an answer, so reordering a column can't settle a conflict.
- If an undo or any change in another tab replaces the board while a card is being moved, the drop records nothing, and says so.

### Pasting a table

**Always**

- Every row's author, employer and lines reach its file. An author's rows replace all their work in that file, even when rows are added, so they then have just those lines there.
- Pasting the same table again counts nothing twice, even after corrections, unless staff have forgotten a text that it gives. The second paste adds no name, changes none, and gives none more lines in a file.
- Adding rows keeps everyone else's work as it was, and replacing the table keeps none of it.
- Adding rows never clears a file. Replacing the table can, and either can clear a component by moving an open file to another.
- A paste changes nobody's answer, and each new name begins unasked. So a yes covers later work under the same name, and an employer's yes covers all the work that names them.
- A paste makes no Rewritten mark. Work is only marked if the same file, author, lines and employers were marked before.
- Each consent that a name's unmarked work in a file needed is still needed, whatever its new rows there are. If that work is pasted again with the same employers, its author still has unmarked work there that needs them all.

**Also**

- A row has a file, an author and a number of lines, and may add an employer and a component. A header lets the columns come in any order, and add an email column, where angle brackets make no difference.
- A table with a bad row is refused whole, since leaving out a row could clear its file. That includes a quote that runs on into the next row, and most cases of `1,200` or `Acme, Inc.` split at the comma.
- Names that differ only in case are one name. Rows with the same file, author and employer are added up.
- Unless a table names one, a file's component is its first folder, apart from general ones such as `src`.
- The preview warns of any lines that would go while they still need consent.
- Unchanged work keeps its Rewritten mark, unless its row could be taken for open work, or some of its author's open work in that file is left out. So a box may have to be ticked again.
- The git script writes no table for a shallow clone, and says that it needs the whole history. Any earlier table.tsv stays. Lines that were moved in one commit, between files or within one, stay their author's as far as git can tell.

### Employers

A **standing employer** of a name is one whom that name's later work will need too. A name may have several.

**Always**

- Setting a contribution's employers changes just that contribution.
- "Add to all" adds an employer to the work of every name on the card, and makes them a standing employer of each. It reaches nobody else, and removes no employer.
- Nothing else makes a standing employer, and only stopping ends one. That takes one employer from one name, and changes no work. Joining and separating pass on none, since work under another address may be private.
- Every pasted row needs its name's standing employers, unless that name has work in the file and none of it needs the employer, as when staff have taken them off. Employers who are joined count as one. A paste gives work no other employer, unless one of the name's rows for that file names them, or the card's earlier work there did.
- A paste doesn't drop an employer from an author who stays in the file. They're needed for all that name's contributions there, unless they keep their share: as many contributions as before, and no fewer lines if the name's other lines have grown. If the author stays only under a joined alias, some of that card's work there still needs them.
- A typed employer means the name that has that whole text, even as an earlier text or with no card. Otherwise it means the employer's card that has that title, in any case, and is refused if several have it. So typing a card's title never adds a name. Anything else is a new employer, even an alias's title or an earlier text without its address. Finding the titles and cards, and passing the answer on to the edit, are only tested.

**Also**

- If an employer keeps their share, the table decides which lines are theirs. That can move one that staff added to another row that's at least as large.
- A person's sheet lists each name's standing employers, and stopping one can be undone. Someone who has one keeps their card, even with no work in the table.
- If joined names' standing employers differ, the message names them, and "Add to all" covers the rest.
- In a contribution's Employers field, a name with a comma has to be typed in quotes.

### Correcting a name

**Always**

- A correction changes just that name's text, without the spaces at its ends, and keeps the last one as an earlier text.
- It's refused exactly when the text is blank, or already leads to another name of the same kind, as its current or an earlier text in any case. That includes an alias on the same card, and a name whose work has left the table. Two names may share an address, and a person may have an employer's text.
- A row of work, a reply or a typed employer reaches a name by any of its texts. A row of work has to give a whole text, since a title alone can make a new card.
- Only correcting and forgetting change a name's texts, and only forgetting takes one away.
- Any of a name's texts can be forgotten, except its current one, its first, and any that differs from those only in case. Git still gives the first, so no edit takes it. A forgotten text is no longer that name's in any case, and another name may take it. Every other text leads where it did, and no answer, work or other name changes.

**Also**

- A correction is one change to undo, and so is forgetting. A refused correction's message says whose the text is, and whether it could be forgotten.
- The page, its downloads and the suggested aliases use the new text and address. The sheet lists the earlier texts, and a search finds a card by them.
- A corrected name loses its card when its work goes, and is still corrected if its work comes back. Pasting the same table after a correction makes no card appear or go.
- Answers and work that came in under a forgotten text stay, and the message tells staff to check them. A reply can still fit by an address or a spelling that another of the name's texts has.
- Later rows under a forgotten text go to another name. So adding the same rows again counts those lines twice, though replacing the table doesn't.

### Whom to write to

**Always**

- Next batch has the first Unasked cards of the ranking that have an address and no conflict, up to its size. Overdue has every such card that has been Asked for long enough, in the same order. Each list's other cards are the ones left out, however far down they rank.
- Marking a list makes its Unasked and Asked cards Asked today, unless they have a conflict. That restarts an overdue card's wait. It changes no other name, adds none, and clears or reopens no work.

**Also**

- The ranking has those who are unasked or asked. It goes by the components that their yes alone would clear, then the files, and then the lines waiting for it. Work that's rewritten, or that someone else has refused, doesn't count.
- A batch has 50 cards, and a card is overdue after 14 days. Staff can change both numbers. A joined card has waited since the latest of its names was asked.
- The page counts the cards that are left out. Marking a list is one change to undo.
- A download has each card's name, its distinct addresses and its lines waiting, and changes nothing. Addresses that differ only in case are one.

### Replies

These proofs start from the rows as they were read, and from the cards that are on the board.

**Always**

- A reply makes a card Agreed only by a plain yes that fits that card alone, and never if the card has a conflict or is fitted by a no in the same paste. No paste changes a name that's Refused.
- A row is set aside if it fits no card, several, or one with a conflict. So is one with too many cells, an answer or a date that's missing or can't be read, or a date after today. Otherwise, a row that gives its card's answer is already recorded, and changes nothing.
- A yes is also set aside if the card is Refused, or if another row that fits the card says anything but yes. That includes a row that's set aside itself, one with no answer, and one with too many cells, which may be "Yes, if…" split at its comma. A yes with a bad date holds back no other, and nor does a no that fits no card.
- A no is also set aside if any of the card's names was recorded as Agreed on a later day than the row's.
- Every other row is recorded for all the card's names, as dragging would be, with the earliest date of the rows that count. No name is added, and no work changes.
- Just the rows that are set aside are listed, with the refusals first.
- The same replies give the same board in any order, and pasting them again on that day changes nothing.

**Also**

- A row fits each card on the board that has one of its addresses, or if it has none, each with its name, whether a person's or an employer's. Case is ignored, any of a card's names will do, and a part of a name won't.
- The answer is yes, agreed, no or refused, and the date is like 2027-01-05. A time after it, such as `09:30`, `T09:30:00Z` or `9:30 PM GMT+1`, is ignored.
- A header has the words who, answer and date, in any order, and other columns get a warning. The text is refused whole if it can't be split into rows, or if its header lacks or repeats one of the three. A quoted comment may run over several lines, unless it seems to have swallowed a row.
- A preview says what would move and what's set aside, and the paste is one change to undo. The rows that were set aside stay on the page until staff close that list or reload, even after an undo or a later paste.

### Saving, undo and other tabs

None of these is proved.

- The browser and backups keep the whole board, with its limits, standing employers, overwritten refusals and earlier texts.
- The last 50 changes can be undone, until a reload or a change in another tab.
- A note is saved at a pause in typing, and when the sheet or the page closes.
- A tab that has missed another's change refuses the next change or undo, says so, and shows the newer board. A pasted table stays in its dialog. A note is saved anyway, after any that the other tab wrote, and is shown in a message if its person has gone.
- If a tab couldn't save and another then changes the saved board, the first refuses every change, undo, redo and note until it's reloaded, and says why. It shows a refused note in a message. It keeps its unsaved board for a backup, and warns that this lacks the other tab's change.
- A saved board or a backup is checked as it's opened, and is refused if it repeats a path, refers to a name that it doesn't have, puts a person on an employer's card, or has a person as a standing employer. The board that each paste makes is checked for the first two.
- If the saved board can't be read, the page says so, and opens with the example. The damaged text can be downloaded exactly as it was, beside that message, and under Project for as long as the browser keeps it. If there are several, the oldest is first. A change isn't saved unless the browser has room to keep that text too.

## Limits to watch for

**In a table**

- An unknown column only gets a warning, so employers under a heading such as "affiliation" aren't needed if staff go ahead.
- A comma that lacks quotes can't be noticed in a person's name, or just before a column that isn't used. Nor can it in `Acme, Inc. <legal@acme.example>`, whose end is then taken for the component.
- Paths and components are compared as they're spelled, apart from a leading `./`. So `core/a.c` and `core\a.c` are two files, and one can be cleared while the other is open.
- Git misses a moved piece with fewer than about 40 letters and digits, lines that were edited or reindented as they moved, lines that were removed in one commit and added in another, and a copy from a file that the commit didn't change. Those go to whoever made the commit, so check such files by hand.
- If two joined names have work in one file, and only one's needs an employer, pasting even the same rows can make both need them. Neither the preview nor the message says so.

**With replies and batches**

- The rows that were set aside aren't saved. So after a reload, nothing shows a no that was set aside, and its card may still be Agreed.
- Replies are judged afresh each time. So if staff, or a separation, take a pasted answer back to Unasked or Asked, the next paste records it again unless its row has gone.
- Marking goes by the list as it is now, and not as it was downloaded. So mark a batch before you record replies, or someone who has moved up into it becomes Asked though nobody wrote to them.

**On a sheet**

- A correction doesn't warn of an address that it can't read. `Ann Lee (ann@new.example)`, `Ann Lee ann@new.example` and `Ann <a@n.example, b@n.example>` have no address, so a no from there fits no card, and holds back no yes.
- An open correction doesn't notice another tab's. Saving it replaces that tab's text, which becomes an earlier one.
- Leaving the Employers field, or closing the sheet, adds whatever is in it, so a half-typed employer makes a new card.

**In the browser**

- It can save about 5 MB. That's roughly 50,000 rows with short paths and a few authors to a file, or 25,000 with long paths and one author to a file. The page says that it couldn't save only after the paste, and the board then lasts until a reload, so save a backup.
- A browser that's killed can lose its last minute of changes.
- The overview cuts a tile's label short, but has all of it in a tooltip. It cuts off a long component's name with no tooltip, so click that to read it. A long employer's name can run past the edge of a person's card. A sheet wraps every line, so it can be read in full.

## Older boards and tables

- An older board or backup opens with no corrections, a batch of 50 and a wait of 14 days, if it didn't save those.
- It may have no standing employers or overwritten refusals either. So use "Add to all" again for each employer who should cover later work, and check a name's answer by hand after separating it.
- It may have a name such as `Ann Lee <<ann@x.example>>`, or just `<ann@x.example>`. Correct that to `Ann Lee <ann@x.example>`, or `ann@x.example`, before you paste the table again, or its lines are counted twice. Then paste the replies again, since a no from that address may have been set aside.
- A table from the earlier git script may credit the wrong people. Make it again, and paste it with "Replace the table, but keep the answers".

## The code

    stet test       # many of the page tests need Chromium
    stet prove
    stet release    # writes the site to site/dist

site/src/rules has the rules, with no vars or views.

- board.stet claims the rule of each edit. roster.stet holds the names, and has a part in roster/ for each subject.
- loading.stet pastes a table, and merging.stet does that for one file. Each has a folder with its promises and its proofs.
- outcome.stet says what a paste of replies has to do, and replies.stet does it.

In site/src, commands.stet has what staff can do. Each change goes through history.stet, so that it can be undone, and then saving.stet, which may refuse it. state.stet works out the figures, and views/ draws them.

The page uses Stet's look, sortable, data_table, code_view, undo, icons, avatar and uploads' file button, and the dialog, toasts, tabs, menus, tooltips, shortcuts and combobox widgets. Four parts that might seem to fit aren't used:

- tree_view doesn't fit, since files are compared by several figures, and a component needn't be a folder.
- uploads' DropZone takes pasted files too, and a spreadsheet may copy a picture along with its cells.
- panes and zoomable aren't needed, since the board takes the full width, and the Files table has what a mosaic is too small to show.
