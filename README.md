# Contributor Consent Board

A board for getting past contributors' permission to change a license. It tracks each answer, and works out which parts of the product are cleared, blocked or cheaper to rewrite. It runs in the browser with no server, and sends nothing anywhere. It's written in Stet, whose pages are experimental, and has only been tried in Chromium.

    stet run --watch    # serves the page
    stet test           # many of the page tests need Chromium
    stet prove
    stet release        # writes the site to site/dist

## Using it

A first visit opens a made-up project to play with.

1. **Paste a table** of file, author and lines, with an employer and a component if you have them. A header row lets the columns come in any order. The dialog has a script that makes the table from git.
2. **Join aliases.** The Aliases tab suggests cards that look alike, and any card can be opened to join another.
3. **Drag cards** through Unasked, Asked, Agreed, Refused and Unreachable. Employers have cards too. Point to a card to see its files, or click its name to record an answer, keep a note or add an employer to their work, now and later.
4. **Ask next** ranks people and employers by what their yes would clear. **Files** says whom each file still needs. **Rewrites** lists the lines to rewrite, with a box to tick for each contribution. Those two lists can be downloaded as CSV.
5. **Write to people in batches.** Ask next has two lists to download for a mail merge, and then to mark as Asked.
6. **Paste replies** from your form, as a table of who, answer and date. A preview says what would move, and which rows are set aside for you to handle by hand.
7. **Correct a name or its address** on its card's sheet, a person's or an employer's. Rows of work and replies that give the old text still reach it, unless you forget that text there.

The last 50 changes can be undone, until a reload or a change in another tab. The board is kept only in this browser, so save backups under **Project**.

## Rules that the brief doesn't give

- **A file or a component is cheaper to rewrite** if it has at most 50 lines still to clear, which staff can change under Files. Above that, it's blocked if a needed person or employer has refused or is unreachable, and otherwise it's waiting.
- **Any difference between joined names' answers is a conflict,** even Agreed and Unasked. Until staff choose one, the card sits under the first of Refused, Asked, Unasked and Unreachable that one of its names has. So a join can reopen a file, and move lines out of Agreed.
- **A yes covers work that's pasted later** under the same name. An employer's yes covers all the work that names them.
- **An author's rows replace all their work in that file,** even when rows are added. The preview warns of any lines that would go while they still need consent.
- **"Add to all" also makes a standing employer** of each name that's then on the card, and a name may have several. Every row that's pasted later under that name needs them. An employer from a table, or set on one contribution, doesn't become one.
- **A typed employer is looked for by a whole text first,** in "Add to all" and in a contribution's Employers field. That includes an earlier text, and a name whose card has gone. Otherwise the title of just one employer's card on the board means that employer, whatever its case, and a title that several have is refused with a message. Anything else is a new employer, even an alias's or an earlier text without its address. A pasted row needs the whole text.
- **A standing employer stays off a file** where the name has work and staff have taken the employer off all of it. A row that names them, or a joined alias's work there, can still bring them back, as it can any employer.
- **A person's sheet lists each name's standing employers,** and staff can stop each. That changes no existing work, and can be undone. Someone who has one keeps their card even with no work in the table.
- **Joining and separating change no name's standing employers,** since work under another address may be private. If the joined names' standing employers differ, the message names them, and "Add to all" covers the rest. Employers who are joined count as one.
- **Pasting work again can pass an employer to a joined alias** in the same file, even if the rows are unchanged. If one name's work there needs the employer and the other's doesn't, both may need them afterward, and neither the preview nor the message says so.
- **For other employers, the table decides which lines are theirs,** if it gives them as many of an author's contributions to the file as before, and no lines can have passed from those to the author's others. That can move an employer that staff added to another row that's at least as large. Otherwise they're needed for all the author's rows there, until staff remove them by hand.
- **Separating brings back each refusal that a shared answer overwrote** on that card, since nobody can tell whose change of mind it was. The name is Refused again, whether it leaves or stays, with the date of its first such refusal, and the message says so. That includes a refusal that was itself recorded for several names. No other overwritten answer comes back.
- **Standing employers and overwritten refusals are saved,** in the browser and in backups. **A board that was saved before the page kept them has none of either.** So on such a board, use "Add to all" again for each employer who should cover later work, and check a name's answer by hand after separating it.
- **A table of work with an unknown column is accepted with a warning,** so employers under a heading such as "affiliation" aren't needed if staff go ahead.
- **Paths and components are compared as they're spelled,** apart from a leading `./`. So `core/a.c` and `core\a.c` are two files, and one can be cleared while the other is open.
- **The list of rewrites gives a file, an author and a count,** since the table has no line numbers.

### The git script

- **Lines that were moved in one commit stay their author's, as far as git can tell,** between files or within one. Git misses a piece with fewer than about 40 letters and digits, lines that were edited or reindented as they moved, lines that were removed in one commit and added in another, and a copy from a file that the commit didn't change. Those go to whoever made the commit, so check such files by hand.
- **A shallow clone gets no table,** and the script says that the whole history is needed. Any table.tsv from an earlier run is left as it was.
- **A table from the earlier script may credit the wrong people.** Make it again, and paste it with "Replace the table, but keep the answers".

### Correcting a name

- **Staff edit a name's whole text,** such as `Ann Lee <ann@new.example>`. Spaces at the ends are dropped, and a blank is refused. Nothing else about the name changes, and it's one change to undo.
- **A correction doesn't warn of an address that it can't read.** `Ann Lee (ann@new.example)`, `Ann Lee ann@new.example` and `Ann <a@n.example, b@n.example>` are accepted, and have no address. So a no from there fits no card, and holds back no yes.
- **An open correction doesn't notice another tab's.** Saving it replaces that tab's text, which becomes an earlier one.
- **The page and its downloads use the new text,** and so do the suggested aliases. Next batch and Overdue have the new address, and not the old.
- **A name is still known by each of its earlier texts,** which its sheet lists. That goes for a row of work, a reply, an employer that's typed in, and a search for a card.
- **Staff can forget an earlier text on the sheet,** as one change to undo. It then no longer leads to that name, in any case, and another name may take it. A reply can still fit by an address or a spelling that another of the name's texts has.
- **The text that a name first had can't be forgotten,** since git still gives it. Nor can one that differs only in case from the first or the current text.
- **Answers and work that came in under a forgotten text stay,** and the message tells staff to check them. If a table that gives that text is pasted again, its rows go to another name, and adding them counts those lines twice. Replacing the table doesn't.
- **A correction is refused if another name has that text, now or as an earlier one,** whatever its case, since a row under it could belong to only one of them. That includes an alias on the same card, and a name whose work has left the table. The message says whose it is, and whether it could be forgotten. Two names may share just an address, and a person may have an employer's text.
- **Corrections and what's been forgotten are saved,** in the browser and in backups. An older board opens with none. A corrected name loses its card when its work goes, as any other does, and is still corrected if its work comes back.

### Whom to write to

- **Next batch has the first 50 Unasked cards, and Overdue has those that have been Asked for at least 14 days.** Both numbers can be changed, and are saved with the board. An older board or backup opens with 50 and 14.
- **Both lists come from the ranking,** in its order. So neither has someone whose work is all rewritten, or refused by another.
- **A card with a conflict or no address is left out,** and takes no place in the batch. The page counts all such Unasked or overdue cards, however far down they rank.
- **A download has each card's name, its distinct addresses and its lines waiting,** and changes nothing. Addresses that differ only in case are one.
- **Marking a list makes just its cards Asked today,** as one change to undo. That restarts an overdue card's wait. A joined card has waited since the latest of its names was asked.
- **Marking goes by the list as it is now, and not by the one that was downloaded.** So mark a batch before you record replies, or someone who has moved up into it becomes Asked though nobody wrote to them.

### Replies

- **A row fits each card that has its address, or if it has none, each card with its name,** a person's or an employer's. Case is ignored, any of a card's names or their earlier texts will do, and a part of a name won't. A row with several addresses fits the cards of them all. Only cards that are on the board count.
- **The answer is yes, agreed, no or refused, and the date is like 2027-01-05 and isn't after today.** A time after it, such as `09:30`, `T09:30:00Z` or `9:30 PM GMT+1`, is ignored.
- **A row is set aside** if it fits no card, several, or one with a conflict, if its answer or date is missing or anything else, or if it has too many cells. Otherwise, one that gives the answer its card has is already recorded, and changes nothing.
- **A yes is also set aside** if the card is Refused, or another row that fits the card says anything but yes. That includes a row that's set aside itself, one with no answer, and one with too many cells, which may be "Yes, if…" split at its comma. A yes with a bad date holds back no other.
- **A no is also set aside** if the card was recorded as Agreed on a later day than the row's. A joined card goes by the latest of its names' days.
- **Every other row is recorded for all the card's names,** as dragging would be, with the earliest date of the rows that count. The paste is one change to undo.
- **The export is judged afresh each time.** So if staff take a pasted answer back to Unasked or Asked, or separating does, the next paste records it again unless its row has gone.
- **A header has the words who, answer and date,** in any order, and other columns get a warning. Text that can't be split into rows is refused whole, and so is a header that lacks or repeats one of the three. A quoted comment may run over several lines, unless it seems to have swallowed a row.
- **The rows that were set aside stay on the page,** refusals first, until staff close that list or reload. An undo or a later paste doesn't close it. They aren't saved, so after a reload nothing shows a no that was set aside, and its card may still be Agreed.

## The rules, and what's proved

These are proved of the functions in site/src/rules, for every board. That those functions don't panic is only tested. An undo, opening a backup, and a paste that starts a new board each put another board in this one's place, so the rules about what an edit or a paste keeps don't cover them.

Here a *name* is one author or employer, and its *text* is all of `Ann Lee <ann@example.com>`. A *card* has one name, or several that are joined.

**Clearance**

- **A file is cleared exactly when** each contribution is marked rewritten, or has the agreement of its author and of each of its employers. A component is cleared exactly when all its files are. No file or component is listed twice.
- **Each line is counted once,** as Agreed, Rewritten, Waiting, Unreachable or Refused, and a component's counts are the sums of its files'. What isn't cleared is blocked, waiting or cheaper to rewrite as set out above.
- **A contribution is given Refused as its reason for a rewrite exactly when** its author or one of its employers has refused. The overview's Refused lines equal "Forced by refusals" under Rewrites, and its Unreachable lines equal "Unless someone is found".

**Answers and aliases**

- **Silence never counts as agreement.** Someone has agreed, and their card says so, only if every name on it is recorded as Agreed. No edit of a board but recording, by hand or from replies, makes a yes. A paste of work changes nobody's answer, and each new name begins unasked.
- **Recording an answer** gives it to every name on the card, and changes no other name and no file. A note changes nothing else.
- **Joining aliases leaves line totals unchanged.** No contribution changes, the joined card has written the lines of both, and no other card's written lines change. The lines written under all the cards add up to the files'. A join clears nothing, hides no refusal, and never mixes a person with an employer.
- **A card is flagged for a conflict exactly when** two of its names have different answers.
- **A wrong join can't cost anyone their refusal.** While a name shares its card, no edit loses its refusal or that refusal's date, though a shared answer can overwrite it until the card is separated.
- **Separating an alias brings back each overwritten refusal** on its card, with its date. It takes back any other yes that was recorded there for several names at once, since nobody can tell whose it was. Every other answer stays, so no name gains a yes.

**Pasting and editing work**

- **Every row's author, employer and lines reach its file.** The author then has just the lines of their rows there.
- **Adding rows keeps everyone else's work** as it was, and replacing keeps none of it.
- **Adding rows never clears a file** that wasn't cleared. Replacing the table can, and either can clear a component by moving an open file to another.
- **A paste doesn't drop an employer from an author who stays in the file.** The employer is needed for all that name's contributions to it, or else keeps their share: as many contributions as before, and no fewer lines if the name's other lines have grown. If the author stays only under a joined alias, some of that card's work there still needs them.
- **Every pasted row needs its name's standing employers,** unless that name has work in the file and none of it needs the employer. A paste gives work no other employer, unless one of the name's rows for that file names them, or the card's earlier work there did.
- **Only "Add to all" makes a standing employer, and only stopping ends one.** The first gives that employer to each name on the card, and to no other. The second takes one employer from one name, and changes no work. Pasting, joining and separating change none.
- **A paste makes no Rewritten mark.** Work is only marked if the same file, author, lines and employers were marked before. If unmarked work is pasted again with the same employers, its author still has unmarked work there that needs them all. Whatever a name's new rows in a file are, each consent that its unmarked work there needed is still needed.
- **Typing the title of an employer's card never adds a new name.** It means the name that has it as a whole text, if one does, even one whose card has gone. Otherwise it means that card, or is refused if several have it. Picking the title out of a text, which cards are on the board, and passing the answer on to the edit are only tested.
- **Ticking Rewritten, or setting employers, changes just that contribution.** "Add to all" reaches the work of every name on the card, and nobody else's, and removes no employer. No edit changes who wrote how much.

**Correcting a name**

- **A correction changes just that name's text,** and adds the last one to its earlier texts. It's refused exactly when the text is blank, or already leads to another name of the same kind.
- **A row under the new text is that name's, and so is one under any earlier text that hasn't been forgotten.** No other edit, and no paste, takes a known text from its name. A row has to give a whole text: a card's title alone, without the address, can make a new card.
- **Any text of a name's can be forgotten, except its first and its current one.** It's then no longer that name's, and every other text leads where it did. No edit takes a name's first text.
- **Forgetting a text changes no answer, no work and no other name.** Of its own name, it changes just the earlier texts.
- **A correction lasts.** No paste of work or replies, and no edit but another correction or forgetting, changes a name's text or its earlier texts. That they last through a reload and a backup is only tested.
- **If staff paste a table, correct names and paste it again, the second paste adds no name and changes none,** unless they've forgotten a text that it gives. It gives no name more lines in any file than it had. That no card appears or goes is only tested.
- **A reply is fitted by a name's earlier texts** just as it is by the current one.

**Batches and replies**

- **Marking a list makes its Unasked and Asked cards Asked today,** unless they have a conflict. It changes no other name, adds none, and clears or reopens no work.
- **The next batch is the first Unasked cards of the ranking that have an address and no conflict,** up to its size. Overdue is every such card that has been Asked for long enough. Each list's other cards are the ones left out. The ranking, and a card's addresses and date, are only tested.
- **A pasted reply makes a card Agreed only by a plain yes that fits that card alone,** and never if the card is Refused, has a conflict, or is fitted by a no in the same paste. A no that fits no card is set aside, and holds back no yes. No paste of replies changes a name that's Refused.
- **Just the rows that count are recorded,** by the rules under Replies, for all the card's names and with the earliest of their dates. No name is added, and no work changes.
- **Every row that's set aside is listed,** and no other, with the refusals first.
- **The same replies give the same board in any order, and pasting them again on that day changes nothing.**

The proofs about replies start from the rows as they were read, and from the cards that are on the board. Reading a row's answer and date, and picking the names and addresses out of a text, are only tested.

The compiler also checks that, apart from building the example, only the commands that record or drag call `Board.record`, only `with_replies` calls `Board.record_each`, only the command that marks a list calls `Board.mark_asked`, only the one that ticks calls `Board.set_rewritten`, only the one that stops an employer calls `Board.stop_employer`, only the two that read a typed employer call `Board.add_employer` and `Board.set_employers`, only the one that corrects a name calls `Board.correct`, and only the one that forgets a text calls `Board.forget`.

**Checked at run time:** a saved board or a backup is refused if it repeats a path, refers to a name that it doesn't have, puts a person on an employer's card, or has a person as a standing employer. The board that a paste makes is checked for the first two.

**Only tested:**

- Reading a pasted table into rows, refusing one with a bad row, finding a file's component, and the script that makes a table from git.
- Splitting replies into rows, the reason that's given for setting one aside, and the count of those already recorded. That count, and the whole paste, are compared on generated boards with recording each card by hand.
- The preview's list of lines that a paste would drop, and its total.
- That pasting unchanged work does keep its mark, and that rows which are alike become one contribution.
- Which cards are shown or found by a search, the title, lines and files on each, and whether a card is under Asked or Unasked.
- Whom a file still needs, the rewrites that are by choice, and suggested aliases.
- The ranking, which is compared, on generated boards, with what really clears when each card agrees.
- That a drop is recorded only for the card that was picked up.
- Saving, undo, several tabs, a tab that couldn't save, opening an older board, and downloading a damaged one.
- What the messages about a join, a separation, a forgotten text or a refused correction say.
- All that the page draws, and what each control passes to the proved functions.

## Other rules that you may notice

- A table of work with a bad row is refused whole, since leaving out a row could clear its file. That includes a quote that runs on into the next row, and most cases of `1,200` or `Acme, Inc.` split at the comma. A split can't be noticed in a person's name, or just before a column that isn't used, or in `Acme, Inc. <legal@acme.example>`, whose end is then taken for the component.
- In a contribution's Employers field, a name with a comma has to be typed in quotes. Leaving that field, or closing the sheet, adds whatever is in it, so a half-typed employer makes a new card.
- Angle brackets around an address in the email column make no difference. **An older board** may have a name such as `Ann Lee <<ann@x.example>>`, or just `<ann@x.example>`. Correct it to `Ann Lee <ann@x.example>`, or `ann@x.example`, before you paste the table again, or its lines are counted twice. Then paste the replies again, since a no from that address may have been set aside.
- Names that differ only in case are one name. Rows with the same file, author and employer are added up.
- A file's component is its first folder, apart from general ones such as `src`, unless a table names one.
- Pasting twice counts nothing twice. A Rewritten mark is kept only if the lines and employers are unchanged, the row can't be taken for open work, and none of its author's open work in that file is left out. So a box may have to be ticked again.
- A tab that has missed another tab's change refuses the next change or undo, says so, and shows the newer board. A pasted table stays in its dialog. A note is saved anyway, after any that the other tab wrote, and is shown in a message if its person has gone.
- **The browser can save roughly 50,000 rows** with short paths and a few authors to a file, or 25,000 with long paths and one author to a file. That's about 5 MB. The page says that it couldn't save only after the paste, and the board then lasts until a reload, so save a backup.
- If a tab couldn't save and another tab then changes the saved board, the first refuses every change, undo and note until it's reloaded, and says why. It keeps its unsaved board for a backup, and warns that this lacks the other tab's change. A refused note is shown in a message.
- A note is saved at a pause in typing, and when the sheet or the page closes. A browser that's killed can lose its last minute of changes.
- If the saved board can't be read, the page says so, and opens with the example. Its text can be downloaded, exactly as it was, beside that message, and under **Project** for as long as the browser keeps it. If several have been damaged, each is offered there, the oldest first. A change isn't saved unless the browser has room to keep that text too.
- The ranking has those who are unasked or asked. It goes by the components that their yes alone would clear, then the files, and then the lines waiting for it. Work that someone else has refused doesn't count.
- Every line of a sheet wraps, so that it can be read in full. A tile's label in the overview is cut short to fit the tile, and its tooltip has all of it. A long component's name there is cut off with no tooltip, so click it to read it. A long employer's name can run past the edge of a person's card, and the sheet has all of it.
- Only a move to another column records an answer, so reordering a column can't settle a conflict.
- If the board is replaced while a card is being moved, by an undo or by any change in another tab, the drop records nothing, and says so.

## The code

site/src/rules has the rules, with no vars or views. There, outcome.stet states what a paste of replies has to do, and replies.stet does it. state.stet holds the project and its history, commands.stet has what staff can do to it, and views/ draws it.

It uses Stet's look, sortable, data_table, code_view, undo, icons, avatar and uploads' file button, and the dialog, toasts, tabs, menus, tooltips, shortcuts and combobox widgets. These parts were left:

- tree_view, since files are compared by several figures, and a component needn't be a folder.
- uploads' DropZone, since it takes pasted files too, and a spreadsheet may copy a picture along with its cells.
- panes and zoomable, since the board needs the full width, and the Files table has what a mosaic is too small to show.
