# Reviews

## 2027-01-09, of a376e63

I read the code, and drove the page in Chromium with some 45 small sessions: odd wordings, tables, a log
that's doubled, reversed or cut short, edits after a decision, awkward names and notes, signing and
reloading, and full storage. I also pasted a made-up day of 6,800 lines, 60 cases and 120 parties, with
second devices and short or overlapping calls. It took a few seconds, and each party's status, figures
and highlight agreed with a model that I wrote separately. I found nothing wrong in the proved counting,
in being on time or in signing. The bugs are in reading the texts, and in keeping decisions.

Unless it says otherwise, each input below has these calls and this list, and is about the first sheet.
A log of sentences begins `8:55:00 Amara Okafor joined the meeting` and ends `10:00:00 Meeting ended`.

    9:05-9:20, 26-CV-0113
    9:25-9:40, 26-CV-0127

    Amara Okafor, Judge, all
    Maria Ortiz, Defendant, 26-CV-0113, (555) 010-4477
    Alma Reyes, Witness, 26-CV-0113
    Robert Baptiste, Defendant, 26-CV-0127

### Bugs, worst first

In 1 to 5 the sheet is wrong with no open line, and no caution that anything is in doubt.

**1. A join or a move is ignored if its line ends in "muted".**

| Log | Right | The page |
|-|-|-|
| `9:00:00 Maria Ortiz joined the meeting (muted)` | Present | Absent |
| `9:00:00 Maria Ortiz joined the waiting room (muted)` | Stuck in waiting room | Absent |
| She joins the meeting at 9:00, `9:04:00 Maria Ortiz was moved to the waiting room and muted`, and she leaves at 9:21 | Stuck in waiting room | Present, 15m 00s |
| She joins the waiting room at 9:00, `9:05:00 Maria Ortiz was admitted (muted)`, and she leaves at 9:21 | Present | Stuck in waiting room |

It would also be right to point the line out, as README.md promises for one that can't be read, and as
the page does for `joined the meeting (video off)`.

**2. Editing the list or the log drops the clerk's decision about a device, and someone becomes Absent.**

- The log has `9:00:00 Dana Whitfield joined the meeting`, since Maria is sitting with her lawyer. Give
  that device to Maria, who is then Present. Use **Add a person** to add Dana Whitfield as counsel.
  Maria is now Absent.
- Leave Maria's number off the list. The log has `9:00:00 +1 555 010 4477 joined the meeting`. Give it to
  Maria and Alma, who are both Present. Put the number on Maria's line. Alma is now Absent.
- The log has `9:00:00 Maria Ortiz joined the meeting`. Share that device with Alma, who is then Present.
  Add the earlier line `8:58:00 Maria Ortiz joined the waiting room`. Alma is now Absent.

Each should stay Present, or the clerk should be asked again. The clerk said that they were there, and
no edit said otherwise. README.md gives only "Not a participant" as lapsing when the list changes.

**3. A phone caller who is never let in is Present, if a line has a few extra words.** In each of these
the page has Maria Present, 15m 00s, with no highlight. She should be Stuck in waiting room, or the line
should be pointed out, since SPEC.md says that waiting never counts as attendance.

- `9:00:00 +1 555 010 4477 joined the waiting room`, `9:00:02 +1 555 010 4477 audio connected` and
  `9:21:00 +1 555 010 4477 left`. The sheet gives her a second device, "+1 555 010 4477 audio". It's the
  same in a `Time, Name, Event` table with the event `Audio connected`.
- `9:00:00 +1 555 010 4477 joined the waiting room (dialed in)`.
- `9:00:00 [Waiting room] +1 555 010 4477 joined`, and the same with `left` at 9:21:00.

**4. A table's row with no leave time turns later waiting into attendance.** This is the whole log:

    Name, Join Time, Leave Time, In Waiting Room
    Amara Okafor, 8:55:00, 10:00:00, No
    Maria Ortiz, 9:00:00, , No
    Maria Ortiz, 9:03:00, 9:30:00, Yes

Maria is Present, 15m 00s, with no question. README.md says that you're asked when a name arrives while
it's already connected and the log never shows both leaving, and that it's one device until you answer.
So she should be Stuck in waiting room, with a question, as she is when this log is written as sentences.

**5. Someone who hangs up in the waiting room goes on waiting.** With `9:00:00 Maria Ortiz joined the
waiting room` and `9:02:00 Maria Ortiz hung up in the waiting room`, she had gone before her case was
called, and should be Absent. The page has her Stuck in waiting room, with a caution that she waited for
15m 00s while it was heard. `timed out in` and `disconnected in` the waiting room don't end a wait either.

**6. A dropout is shown nowhere if the rejoin is to the waiting room, at the same logged time.** The log
has `9:00 Maria Ortiz joined the meeting`, `9:10 Maria Ortiz left`, `9:10 Maria Ortiz joined the waiting
room` and `9:11 Maria Ortiz was admitted`. README.md says that the remarks list a leave and a rejoin with
the same time as too brief to time. They give only the 1m 00s of waiting, as if the court had sent her out.

**7. Some times are misread.**

- `9:00:00 P.M. Ortiz joined the waiting room`, where P.M. are a caller's initials, is taken for the
  evening. Maria and Alma are Absent, though an unidentified caller waited through their case.
- The call `9:25, 2:26-cv-00127` should be that case, or be pointed out. It makes a sheet for "cv-00127",
  heard 9:25–14:26.
- README.md says that a time marked `-05:00` or `GMT-5` is the court's own. In a table, `9:00:00 -05:00`,
  `2027-01-08 09:00:00-05:00` and `8:55:00 GMT-5` are each refused as not a time. `9:00:00 GMT-5 Maria Ortiz
  joined the meeting` makes an unidentified device called "5 Maria Ortiz".

**8. Some reasons for leaving are refused.** Maria joins the meeting at 9:00, and then `9:10:00 Maria Ortiz
left (lost connection)`. That should be a leave, as `left (network error)` is. The page says "No earlier
line shows “Maria Ortiz left (” connected", and counts her as attending for the whole case.

### For the owner to decide

README.md allows each of these. I tried them, and each can put a wrong status on a sheet, or leave someone
off it, with no caution about that.

1. **Should the page say when another date has entries?** Record Alma in the courtroom before there's a
   log, open yesterday's log by mistake, and then today's. The entry stays with yesterday's, and she's
   Absent. It also goes if a log dated `2027-01-08` is replaced by the same one dated `1/8/2027`.
2. **Should every heading about the waiting room mean "in" it?** Under `Admitted from Waiting Room`, a
   party with "No" is Present, 15m 00s, and one with "Yes" is Stuck in waiting room.
3. **Should a rename claim the device's earlier time?** "Self-Help Kiosk" joins at 9:00, and is renamed to
   Robert Baptiste at 9:24. It's linked to him throughout, so whoever used it for the first case is Absent.
4. **Should a mistyped second case number get a caution?** With `Maria Ortiz, Defendant, 26-CV-0127,
   26CV0113` she waits through the first case, and its sheet doesn't mention her.
5. **Should a log cover a call whose middle it lacks?** With `9:08:00 Meeting ended`, and the judge joining
   again at 9:18:30, Maria and Alma are Absent, though no meeting was logged for ten of the 15 minutes.
6. **Do the limits that you've already accepted still stand?** Each behaves as README.md says.
   - An entry for the courtroom passes to the next log with no dates, and makes that person Present.
   - Of two namesakes, one attends and one waits, and nobody is highlighted.
   - A last call with no end time, whose meeting ends after ten seconds, makes both parties Absent.
   - A lone bare "joined" is attendance, even if it meant the waiting room.
   - "iPad was admitted" and "iPad joined", five seconds apart, are one device.
