# Reviews

## 2027-01-08, of 49beed7

Tried in Chromium, at widths of 1,440, 390 and 360 pixels: corrections to odd texts, with undo, reloads, backups, two tabs and full storage; cut, damaged and older backups; the ticket's case 8 with other file sizes; and 30,000 rows with 5,000 replies. Three random sessions of corrections, joins, answers and pastes saved the same board as the proved functions give, and 250 random steps caused no panic. No data was lost, and no proved rule failed. All four bugs are in what the page shows. "The table" is the one in the ticket's cases.

### Bugs, worst first

1. **Once an employer has an address, they can't be stopped on a phone.**
   - Input: at 390 pixels, with a touch screen, paste the table. Open Ann, and use "Add to all" to give her Acme. Correct Acme to `Acme <legal@acme.example>`, as in case 1. Open Ann again.
   - Right answer: Stop is still beside Acme. README.md says that staff can stop each standing employer, and there's no other way to do it.
   - Seen: the line reads `Later work needs Acme <legal@ac…`, with no Stop. Swiping doesn't bring it back, and only a keyboard reaches it. At 1,440 pixels it goes too, with `Acme Laboratories <legal-department@acme.example>`.
2. **After a join, most of the alias's note can't be read.**
   - Input: at 1,440 pixels, paste the table. Give `Cy <cy@y.example>` the note `Replied on 3 January from a private address. Agrees for net only, and not for core.` Open the other Cy, and join that one.
   - Right answer: the whole note can be read, since staff go by it when they record an answer for both names.
   - Seen: `Replied on 3 January from a private address. Agrees for…`, with no tooltip, and an empty Note field. The note is still saved, but staff have to separate the names to read it.
3. **On a phone, earlier texts are cut off in the address.**
   - Input: at 390 pixels, correct `Annabelle Leighton <aleighton@cs.university.example>` to `Annabelle Leighton <aleighton@oldjob.example>`, and then to `Ann Lee <ann@new.example>`.
   - Right answer: both earlier texts can be read. The ticket says that the sheet lists them, and that it has to be usable on a phone.
   - Seen: two identical lines, `Earlier: Annabelle Leighton <aleighton@…`, with no tooltip. So staff can't see which addresses still speak for her.
4. **On a phone, a correction's message runs off the screen, along with its Undo.**
   - Input: at 390 pixels, with a touch screen, correct `Ann <12345678+annlee@users.noreply.github.com>` to `Ann Lee <ann@new.example>`.
   - Right answer: the message and its buttons are on the screen, as they are for a short address.
   - Seen: the address spills past the edge, Undo starts at 404 pixels and × at 479, and it can't be scrolled. With `ann.lee@engineering.acme.example`, × and part of Undo are off the screen. Closing the sheet and using the Undo at the top still works.

### For the owner to decide

Each was seen on the page. README.md allows them, but they could hurt.

- **Should staff be able to remove an earlier text?** Correct Bo to `Ann Lee <ann@new.example>` by mistake, reload, and correct him back. Ann can't be given that text, and the message suggests joining her to Bo. The replies `ann@new.example,yes,2027-01-07` and `Acme,yes,2027-01-07` then make Bo Agreed and clear core/b.c, though he never answered. This is the most serious of these.
- **Should typing an employer's title find them?** Correct Acme to `Acme Labs <legal@acme.example>`, and record Refused. On Ann's sheet, add `Acme Labs` to all. The message says that her work now needs Acme Labs, but that's a second card, which is Unasked. So core/a.c is Waiting and not Blocked, and refusals force 300 lines and not 800. The Aliases tab does suggest the pair.
- **Should a correction warn of an address that it can't read?** `Ann Lee (ann@new.example)`, `Ann Lee ann@new.example` and `Ann <a@n.example, b@n.example>` are accepted, and have no address. After the first, paste `ann@x.example,yes,2027-01-05` and `ann@new.example,no,2027-01-07`. The no is set aside as fitting no card, and the yes clears core/a.c.
- **Should an open correction notice another tab's?** Start changing Ann's spelling in one tab, change her address in another, and then save the first. The old address is hers again.
- **Should an unknown column be refused?** If Ann has agreed, her row with Acme under the heading `affiliation` is Cleared without Acme. The preview does warn.
- **Should more commas without quotes be caught?** Under the header `file,lines,author,component`, the row `b.c,200,Ann, Smith` is taken for Ann's, and is Cleared if she has agreed. With no header, `core/a.c,Bo,300,Acme, Inc. <legal@acme.example>` moves the file to a component called `Inc. <legal@acme.example>`. Neither is refused.
- **Should `core\a.c` be the same file as `core/a.c`?** One was shown as Cleared while the other was Waiting.
