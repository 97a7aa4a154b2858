# Reviews

## 2027-01-08, of 49beed7

Tried in Chromium, at widths of 1,440, 390 and 360 pixels: corrections to odd texts, with undo, reloads, backups, two tabs and full storage; cut, damaged and older backups; the ticket's case 8 with other file sizes; and 30,000 rows with 5,000 replies. Three random sessions of corrections, joins, answers and pastes saved the same board as the proved functions give, and 250 random steps caused no panic. No data was lost, and no proved rule failed. All four bugs are in what the page shows. "The table" is the one in the ticket's cases.

### Bugs, worst first

1. **Once an employer has an address, they can't be stopped on a phone.**
   - Input: at 390 pixels, with a touch screen, paste the table. Open Ann, and use "Add to all" to give her Acme. Correct Acme to `Acme <legal@acme.example>`, as in case 1. Open Ann again.
   - Right answer: Stop is still beside Acme. README.md says that staff can stop each standing employer, and there's no other way to do it.
   - Seen: the line reads `Later work needs Acme <legal@ac…`, with no Stop. Swiping doesn't bring it back, and only a keyboard reaches it. At 1,440 pixels it goes too, with `Acme Laboratories <legal-department@acme.example>`.
2. **After a join, most of the alias's note can't be read.**
   - Input: at 1,440 pixels, paste the table. Give `Cy <cy@y.example>` the note `Replied on 3 January from a private address. Agrees for net only, and not for core.` Open the other Cy, and join that one.
   - Right answer: the whole note can be read, since staff go by it when they record an answer for both names.
   - Seen: `Replied on 3 January from a private address. Agrees for…`, with no tooltip, and an empty Note field. The note is still saved, but staff have to separate the names to read it.
3. **On a phone, earlier texts are cut off in the address.**
   - Input: at 390 pixels, correct `Annabelle Leighton <aleighton@cs.university.example>` to `Annabelle Leighton <aleighton@oldjob.example>`, and then to `Ann Lee <ann@new.example>`.
   - Right answer: both earlier texts can be read. The ticket says that the sheet lists them, and that it has to be usable on a phone.
   - Seen: two identical lines, `Earlier: Annabelle Leighton <aleighton@…`, with no tooltip. So staff can't see which addresses still speak for her.
4. **On a phone, a correction's message runs off the screen, along with its Undo.**
   - Input: at 390 pixels, with a touch screen, correct `Ann <12345678+annlee@users.noreply.github.com>` to `Ann Lee <ann@new.example>`.
   - Right answer: the message and its buttons are on the screen, as they are for a short address.
   - Seen: the address spills past the edge, Undo starts at 404 pixels and × at 479, and it can't be scrolled. With `ann.lee@engineering.acme.example`, × and part of Undo are off the screen. Closing the sheet and using the Undo at the top still works.

### For the owner to decide

Each was seen on the page. README.md allows them, but they could hurt.

- **Should staff be able to remove an earlier text?** Correct Bo to `Ann Lee <ann@new.example>` by mistake, reload, and correct him back. Ann can't be given that text, and the message suggests joining her to Bo. The replies `ann@new.example,yes,2027-01-07` and `Acme,yes,2027-01-07` then make Bo Agreed and clear core/b.c, though he never answered. This is the most serious of these.
- **Should typing an employer's title find them?** Correct Acme to `Acme Labs <legal@acme.example>`, and record Refused. On Ann's sheet, add `Acme Labs` to all. The message says that her work now needs Acme Labs, but that's a second card, which is Unasked. So core/a.c is Waiting and not Blocked, and refusals force 300 lines and not 800. The Aliases tab does suggest the pair.
- **Should a correction warn of an address that it can't read?** `Ann Lee (ann@new.example)`, `Ann Lee ann@new.example` and `Ann <a@n.example, b@n.example>` are accepted, and have no address. After the first, paste `ann@x.example,yes,2027-01-05` and `ann@new.example,no,2027-01-07`. The no is set aside as fitting no card, and the yes clears core/a.c.
- **Should an open correction notice another tab's?** Start changing Ann's spelling in one tab, change her address in another, and then save the first. The old address is hers again.
- **Should an unknown column be refused?** If Ann has agreed, her row with Acme under the heading `affiliation` is Cleared without Acme. The preview does warn.
- **Should more commas without quotes be caught?** Under the header `file,lines,author,component`, the row `b.c,200,Ann, Smith` is taken for Ann's, and is Cleared if she has agreed. With no header, `core/a.c,Bo,300,Acme, Inc. <legal@acme.example>` moves the file to a component called `Inc. <legal@acme.example>`. Neither is refused.
- **Should `core\a.c` be the same file as `core/a.c`?** One was shown as Cleared while the other was Waiting.

## 2027-01-08, of 808cb52

A second review of the same code, which looked where the first didn't. Tried on the built page in Chromium, at widths of 1,440, 1,280 and 390 pixels: dragging by mouse and keyboard, with a search, an undo or another tab's change meanwhile; the email column; odd and long names of components and employers; the number fields and the Employers field; replacing the board and getting it back; pasting the page's own downloads; and the git script on several kinds of repository. A table of 90,000 rows, one of 3,000 components, and one with 5,000 authors in a file each loaded in seconds. On 40 random boards, the ranking's order and the downloads of Files, refused rewrites, Next batch and Overdue matched a model that was written separately. No proved rule failed, and nothing panicked. "The table" is the one in the ticket's cases.

### Bugs, worst first

1. **An address in angle brackets in the email column is misread, so a no from it doesn't count.**
   - Input: paste the header `file,author,email,lines` and the row `core/a.c,Ann Lee,<ann@x.example>,500`. That's how `git blame --line-porcelain` gives an address. Download Next batch. Paste the replies `Ann Lee,yes,2027-01-05` and `ann@x.example,no,2027-01-07`.
   - Right answer: her address is ann@x.example, and she's Refused, since a row fits the card that has its address. Or else the table is refused.
   - Seen: the table is accepted with no warning, and she's `Ann Lee <<ann@x.example>>`. The mail merge gets the broken address `<ann@x.example`. Her no is set aside as fitting no card, and her earlier yes clears core/a.c. Adding the same work as the script writes it, `core/a.c,Ann Lee <ann@x.example>,500`, then makes it 1,000 lines.
2. **A tab whose save has failed misses another tab's refusal, and leaves it out of the backup.**
   - Input: paste the table, and record Ann as Agreed. Add 60,000 rows, `big/f{i/3}.c,P{i%3000} <p{i%3000}@x.example>,100` for each i from 0, so that the page says that it couldn't save. In a second tab, record Ann as Refused. Back in the first, record P0 as Asked, and save a backup, as the page says to.
   - Right answer: README.md says that a tab that has missed another's change refuses the next change or undo, and says so.
   - Seen: the change is accepted, with no word of the other tab. Ann is still Agreed, core/a.c is Cleared, and the backup has her as Agreed. Two undos then drop the unsaved work with no message, and Redo is disabled. If staff instead go back to a small table by replacing, that tab still can't save, though a tab by itself can.
3. **A card that's being moved can turn into someone else, who then gets its answer.** This takes an unusual order of steps.
   - Input: paste the table. Focus Ann's handle, and press Space and then the right arrow twice. In another tab, start a new board with `z/a.c,Zed,900`, and four other people in z/b.c. Come back, and press Space.
   - Right answer: the move is dropped, since Ann has gone. Nobody picked up Zed, or recorded a yes for him.
   - Seen: `Moved Zed to Agreed. That clears 1 file.` It happens in one tab too. Start that new board there, drag Zed to Agreed with the mouse, and press Ctrl+Z before letting go. The old board comes back, and Ann is Agreed on it.
4. **The overview cuts off a component's name, so staff can't see which one is cleared.**
   - Input: at 1,440 pixels, paste ten components, among them `flink-connector-kafka`, `flink-connector-kinesis` and `flink-connector-jdbc`. Have kafka's author refuse, and kinesis's agree.
   - Right answer: each name can be read, or is in a tooltip as a tile's label is. SPEC.md says that the page shows which components are cleared.
   - Seen: `flink-connector-k` is Blocked and `flink-connecto` is Cleared, with no ellipsis and no tooltip. Staff have to click each to learn which it is.
5. **A long employer's name runs out of a person's card.**
   - Input: at 1,440 pixels, paste `core/a.c,Ann,500,Hewlett-Packard Development Company`.
   - Right answer: the badge stays inside the card.
   - Seen: `Needs Hewlett-Packard Development Co` crosses the edge of the card and of its column, and the rest is under the next column. A long name does the same at 390 pixels.

### For the owner to decide

Each was seen on the page. README.md allows them or doesn't say, but they could hurt.

- **Should the git script look for moved code, and refuse a shallow clone?** Ann wrote 200 lines, and Bo moved 100 of them to core/b.c. The script gives that file to Bo alone, so it's Cleared by his yes though she refused. `git blame -C` gives it to her. In a clone with `--depth 1`, every line goes to the last commit's author, whose yes clears everyone's work. Neither the script nor the dialog warns of these. This is the most serious of these.
- **Should a no that's set aside outlast a reload?** Ann's yes came by mail last week, and staff record it today. Her later `ann@x.example,no,2027-01-07` is set aside, since she was "recorded as Agreed on a later day". After a reload nothing shows that no, and core/a.c is Cleared.
- **Should pasting an unchanged table pass an employer to a joined alias?** core/a.c has 500 lines by `Ann <ann@acme.example>` and 300 by `Ann <ann@home.example>`. Add Acme to all of the first, join them, and record Ann as Agreed and Acme as Refused. 500 lines are Refused. Paste the same two rows again, and 800 are, with no word of it in the preview or the message. The join had kept Acme off her private work on purpose.
- **Should marking a batch go by the list that was downloaded?** With a batch of 2, download Di and Ann. Paste Di's yes, and then mark the batch. Bo becomes Asked though nobody wrote to him, so no later batch has him.
- **Should a yes that staff took back be recorded again?** Paste `di@x.example,yes,2027-01-05`, and move Di back to Asked. The next paste of that export makes her Agreed and clears cli/d.c. The preview lists her as it does any new yes.
- **Should closing a sheet add a half-typed employer?** With Acme Refused, type `Acm` in the Employers field of Ann's work, and close the sheet. Her work now needs a new, Unasked card called Acm, and Acme's refusal doesn't reach it.
- **Is a limit of about 50,000 rows enough?** With short paths, 50,000 rows were saved and 60,000 weren't. The page says so only after the paste, and README.md gives no limit.
