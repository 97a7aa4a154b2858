# Contributor Consent Board

A board for getting past contributors' permission to change a license. It tracks each answer, and works out which parts of the product are cleared, blocked or cheaper to rewrite. It runs in the browser with no server, and sends nothing anywhere. It's written in Stet, whose pages are experimental, and has only been tried in Chromium.

    stet run --watch    # serves the page
    stet test           # many of the page tests need Chromium
    stet prove
    stet release        # writes the site to site/dist

## Using it

A first visit opens a made-up project to play with.

1. **Paste a table** of file, author and lines, with an employer and a component if you have them. A header row lets the columns come in any order. The dialog has a script that makes the table from git.
2. **Join aliases.** The Aliases tab suggests cards that look alike, and any card can be opened to join another.
3. **Drag cards** through Unasked, Asked, Agreed, Refused and Unreachable. Employers have cards too. Point to a card to see its files, or click its name to record an answer, keep a note or add an employer.
4. **Ask next** ranks people and employers by what their yes would clear. **Files** says whom each file still needs. **Rewrites** lists the lines to rewrite, with a box to tick for each contribution. Those two lists can be downloaded as CSV.

The last 50 changes can be undone, until a reload or a change in another tab. The board is kept only in this browser, so save backups under **Project**.

## Open questions

The brief leaves these open. This is what the page does today.

- **What's cheaper to rewrite?** A file or a component with at most 50 lines still to clear, which staff can change under Files. Above that, it's blocked if a needed person or employer has refused or is unreachable, and otherwise it's waiting.
- **What's a conflict?** Any difference between joined names' answers, even Agreed and Unasked. Until staff choose one, the card sits under the first of Refused, Asked, Unasked and Unreachable that one of its names has. So a join can reopen a file, and move lines out of Agreed.
- **Does a yes cover work that's pasted later?** Yes, if it's under the same name. An employer's yes covers all the work that names them.
- **Which earlier work does a pasted row stand for?** The table doesn't say, so an author's rows replace all their work in that file, even when rows are added. If an employer is named for fewer of those contributions than before, they're needed for all of them. If they're named for as many, the table decides which. A row that could be open work arrives without a Rewritten mark, so a box may have to be ticked again.
- **Which lines are to be rewritten?** The table has counts and no line numbers, so the list gives a file, an author and a count.

## The rules, and what's proved

These are proved of the functions in site/src/rules, for every board. A proof covers the calls that return, and that they don't panic is only tested.

**Clearance**

- **A file is cleared exactly when** each contribution is marked rewritten, or has the agreement of its author and of each of its employers. A component is cleared exactly when all its files are. No file or component is listed twice.
- **Each line is counted once,** as Agreed, Rewritten, Waiting, Unreachable or Refused, and a component's counts are the sums of its files'. What isn't cleared is blocked, waiting or cheaper to rewrite as set out above.
- **A contribution is given Refused as its reason for a rewrite exactly when** its author or one of its employers has refused. The overview's Refused lines equal "Forced by refusals" under Rewrites, and its Unreachable lines equal "Unless someone is found".

**Answers and aliases**

- **Silence never counts as agreement.** Someone has agreed, and their card says so, only if every name on it is recorded as Agreed. No edit of a board but recording makes a yes. A paste changes nobody's answer, and each new name begins unasked.
- **Recording an answer** gives it to every name on the card, and changes no other name and no file. A note changes nothing else.
- **Joining aliases leaves line totals unchanged.** No contribution changes, the joined card has written the lines of both, and no other card's written lines change. A join clears nothing, hides no refusal, and never mixes a person with an employer.
- **A card is flagged for a conflict exactly when** two of its names have different answers.
- **Separating an alias takes back a yes** that was recorded for several names at once, since nobody can tell whose it was. Every other answer stays.

**Pasting and editing work**

- **Every row's author, employer and lines reach its file.** The author then has just the lines of their rows there.
- **Adding rows keeps everyone else's work** as it was, and replacing keeps none of it.
- **A paste doesn't drop an employer from an author who stays in the file.** They're needed for all that author's contributions to it, or for at least as many as before.
- **A paste makes no Rewritten mark.** Work is only marked if the same file, author, lines and employers were marked before. If open work is pasted again with the same employers, open work that needs them all remains.
- **Ticking Rewritten, or setting employers, changes just that contribution.** "Add to all" reaches the work of every name on the card, and nobody else's, and removes no employer. No edit changes who wrote how much.

The compiler also checks that, apart from building the example, only the commands that record or drag call `Board.record`, and only the one that ticks calls `Board.set_rewritten`.

**Checked at run time:** a saved board or a backup is refused if it repeats a path, refers to a name that it doesn't have, or puts a person on an employer's card. The board that a paste makes is checked for the first two.

**Only tested:**

- Reading a pasted table into rows, refusing one with a bad row, and finding a file's component.
- That pasting unchanged work does keep its mark, and that rows which are alike become one contribution.
- Which cards are shown, the lines and files on each, and Asked against Unasked on a card with a conflict.
- Whom a file still needs, the rewrites that are by choice, and suggested aliases.
- The ranking, which is compared, on generated boards, with what really clears when each card agrees.
- Saving, undo and several tabs.
- All that the page draws, and what each control passes to the proved functions.

## Other rules that you may notice

- A table with a bad row is refused whole, since leaving out a row could clear its file.
- Names that differ only in case are one name. Rows with the same file, author and employer are added up.
- A file's component is its first folder, apart from general ones such as `src`, unless a table names one.
- Pasted rows take the place of those with the same file and author, so pasting twice counts nothing twice. An employer whom they leave out is still needed, until staff remove them by hand. A Rewritten mark is kept only if the lines and employers are unchanged, and the row can't be taken for open work.
- A tab that has missed another tab's change refuses the next change or undo, says so, and shows the newer board.
- The ranking has those who are unasked or asked. It goes by the components that their yes alone would clear, then the files, and then the lines waiting for it. Work that someone else has refused doesn't count.
- Only a move to another column records an answer, so reordering a column can't settle a conflict.

## The code

site/src/rules has the rules, with no vars or views. state.stet holds the project and its history, commands.stet has what staff can do to it, and views/ draws it.

It uses Stet's look, sortable, data_table, code_view, undo, icons, avatar and uploads' file button, and the dialog, toasts, tabs, menus, tooltips, shortcuts and combobox widgets. These parts were left:

- tree_view, since files are compared by several figures, and a component needn't be a folder.
- uploads' DropZone, since it takes pasted files too, and a spreadsheet may copy a picture along with its cells.
- panes and zoomable, since the board needs the full width, and the Files table has what a mosaic is too small to show.
