# Contributor Consent Board

A board for getting past contributors' permission to change a license. It tracks each answer, and works out which parts of the product are cleared, blocked or cheaper to rewrite. It runs in the browser with no server, and sends nothing anywhere. It's written in Stet, whose pages are experimental, and has only been tried in Chromium.

    stet run --watch    # serves the page
    stet test           # many of the page tests need Chromium
    stet prove
    stet release        # writes the site to site/dist

## Using it

A first visit opens a made-up project to play with.

1. **Paste a table** of file, author and lines, with an employer and a component if you have them. A header row lets the columns come in any order. The dialog has a script that makes the table from git.
2. **Join aliases.** The Aliases tab suggests cards that look alike, and any card can be opened to join another.
3. **Drag cards** through Unasked, Asked, Agreed, Refused and Unreachable. Employers have cards too. Point to a card to see its files, or click its name to record an answer, keep a note or add an employer.
4. **Ask next** ranks people and employers by what their yes would clear. **Files** says whom each file still needs. **Rewrites** lists the lines to rewrite, with a box to tick for each contribution. Those two lists can be downloaded as CSV.

The last 50 changes can be undone, until a reload or a change in another tab. The board is kept only in this browser, so save backups under **Project**.

## Open questions

The brief leaves these open. This is what the page does today.

- **What's cheaper to rewrite?** A file or a component with at most 50 lines still to clear, which staff can change under Files. Above that, it's blocked if a needed person or employer has refused or is unreachable, and otherwise it's waiting.
- **What's a conflict?** Any difference between joined names' answers, even Agreed and Unasked. Until staff choose one, the card sits under the first of Refused, Asked, Unasked and Unreachable that one of its names has. So a join can reopen a file, and move lines out of Agreed.
- **Does a yes cover work that's pasted later?** Yes, if it's under the same name. An employer's yes covers all the work that names them.
- **Which lines are to be rewritten?** The table has counts and no line numbers, so the list gives a file, an author and a count.

## The rules, and what's proved

These are proved of the functions in site/src/rules, for every board:

- **A file is cleared exactly when** each contribution is marked rewritten, or has the agreement of its author and of each of its employers. A component is cleared exactly when all its files are.
- **Silence never counts as agreement.** Someone has agreed only if every name on their card is recorded as Agreed. Loading rows onto a board changes nobody's answer, and each new name begins unasked. Recording an answer changes no other card's.
- **Joining aliases leaves line totals unchanged.** No contribution changes, the joined card has written the lines of both, and no other card's written lines change. A join clears nothing, hides no refusal, and never mixes a person with an employer.
- **A card has a conflict exactly when** two of its names have different answers.
- **Separating an alias takes back a yes** that was recorded for several names at once, since nobody can tell whose it was. A yes that a name had by itself stays.
- **A contribution is given Refused as its reason for a rewrite exactly when** its author or one of its employers has refused.

All the rest is only tested: reading a pasted table and turning its rows into contributions, editing employers, telling blocked from waiting and cheaper to rewrite, splitting lines by what holds them up, employers' line counts, the ranking, suggested aliases, saving, undo, and all that the page draws and does with those functions' answers. The ranking is compared, on generated boards, with what really clears when each card agrees.

## Other rules that you may notice

- A table with a bad row is refused whole, since leaving out a row could clear its file.
- Names that differ only in case are one name. Rows with the same file, author and employer are added up.
- A file's component is its first folder, apart from general ones such as `src`, unless a table names one.
- Pasted rows take the place of those with the same file and author, so pasting twice counts nothing twice. An employer whom they leave out is still needed, until staff remove them by hand. A Rewritten mark is kept only if the lines and employers are unchanged.
- The ranking has those who are unasked or asked. It goes by the components that their yes alone would clear, then the files, and then the lines waiting for it. Work that someone else has refused doesn't count.
- Only a move to another column records an answer, so reordering a column can't settle a conflict.

## The code

site/src/rules has the rules, with no vars or views. state.stet holds the project and its history, commands.stet has what staff can do to it, and views/ draws it.

It uses Stet's look, sortable, data_table, code_view, undo, icons, avatar and uploads' file button, and the dialog, toasts, tabs, menus, tooltips, shortcuts and combobox widgets. These parts were left:

- tree_view, since files are compared by several figures, and a component needn't be a folder.
- uploads' DropZone, since it takes pasted files too, and a spreadsheet may copy a picture along with its cells.
- panes and zoomable, since the board needs the full width, and the Files table has what a mosaic is too small to show.
