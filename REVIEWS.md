# Reviews

## 2027-01-09, of a376e63

I read the code, and drove the page in Chromium with some 45 small sessions: odd wordings, tables, a log
that's doubled, reversed or cut short, edits after a decision, awkward names and notes, signing and
reloading, and full storage. I also pasted a made-up day of 6,800 lines, 60 cases and 120 parties, with
second devices and short or overlapping calls. It took a few seconds, and each party's status, figures
and highlight agreed with a model that I wrote separately. I found nothing wrong in the proved counting,
in being on time or in signing. The bugs are in reading the texts, and in keeping decisions.

Unless it says otherwise, each input below has these calls and this list, and is about the first sheet.
A log of sentences begins `8:55:00 Amara Okafor joined the meeting` and ends `10:00:00 Meeting ended`.

    9:05-9:20, 26-CV-0113
    9:25-9:40, 26-CV-0127

    Amara Okafor, Judge, all
    Maria Ortiz, Defendant, 26-CV-0113, (555) 010-4477
    Alma Reyes, Witness, 26-CV-0113
    Robert Baptiste, Defendant, 26-CV-0127

### Bugs, worst first

In 1 to 5 the sheet is wrong with no open line, and no caution that anything is in doubt.

**1. A join or a move is ignored if its line ends in "muted".**

| Log | Right | The page |
|-|-|-|
| `9:00:00 Maria Ortiz joined the meeting (muted)` | Present | Absent |
| `9:00:00 Maria Ortiz joined the waiting room (muted)` | Stuck in waiting room | Absent |
| She joins the meeting at 9:00, `9:04:00 Maria Ortiz was moved to the waiting room and muted`, and she leaves at 9:21 | Stuck in waiting room | Present, 15m 00s |
| She joins the waiting room at 9:00, `9:05:00 Maria Ortiz was admitted (muted)`, and she leaves at 9:21 | Present | Stuck in waiting room |

It would also be right to point the line out, as README.md promises for one that can't be read, and as
the page does for `joined the meeting (video off)`.

**2. Editing the list or the log drops the clerk's decision about a device, and someone becomes Absent.**

- The log has `9:00:00 Dana Whitfield joined the meeting`, since Maria is sitting with her lawyer. Give
  that device to Maria, who is then Present. Use **Add a person** to add Dana Whitfield as counsel.
  Maria is now Absent.
- Leave Maria's number off the list. The log has `9:00:00 +1 555 010 4477 joined the meeting`. Give it to
  Maria and Alma, who are both Present. Put the number on Maria's line. Alma is now Absent.
- The log has `9:00:00 Maria Ortiz joined the meeting`. Share that device with Alma, who is then Present.
  Add the earlier line `8:58:00 Maria Ortiz joined the waiting room`. Alma is now Absent.

Each should stay Present, or the clerk should be asked again. The clerk said that they were there, and
no edit said otherwise. README.md gives only "Not a participant" as lapsing when the list changes.

**3. A phone caller who is never let in is Present, if a line has a few extra words.** In each of these
the page has Maria Present, 15m 00s, with no highlight. She should be Stuck in waiting room, or the line
should be pointed out, since SPEC.md says that waiting never counts as attendance.

- `9:00:00 +1 555 010 4477 joined the waiting room`, `9:00:02 +1 555 010 4477 audio connected` and
  `9:21:00 +1 555 010 4477 left`. The sheet gives her a second device, "+1 555 010 4477 audio". It's the
  same in a `Time, Name, Event` table with the event `Audio connected`.
- `9:00:00 +1 555 010 4477 joined the waiting room (dialed in)`.
- `9:00:00 [Waiting room] +1 555 010 4477 joined`, and the same with `left` at 9:21:00.

**4. A table's row with no leave time turns later waiting into attendance.** This is the whole log:

    Name, Join Time, Leave Time, In Waiting Room
    Amara Okafor, 8:55:00, 10:00:00, No
    Maria Ortiz, 9:00:00, , No
    Maria Ortiz, 9:03:00, 9:30:00, Yes

Maria is Present, 15m 00s, with no question. README.md says that you're asked when a name arrives while
it's already connected and the log never shows both leaving, and that it's one device until you answer.
So she should be Stuck in waiting room, with a question, as she is when this log is written as sentences.

**5. Someone who hangs up in the waiting room goes on waiting.** With `9:00:00 Maria Ortiz joined the
waiting room` and `9:02:00 Maria Ortiz hung up in the waiting room`, she had gone before her case was
called, and should be Absent. The page has her Stuck in waiting room, with a caution that she waited for
15m 00s while it was heard. `timed out in` and `disconnected in` the waiting room don't end a wait either.

**6. A dropout is shown nowhere if the rejoin is to the waiting room, at the same logged time.** The log
has `9:00 Maria Ortiz joined the meeting`, `9:10 Maria Ortiz left`, `9:10 Maria Ortiz joined the waiting
room` and `9:11 Maria Ortiz was admitted`. README.md says that the remarks list a leave and a rejoin with
the same time as too brief to time. They give only the 1m 00s of waiting, as if the court had sent her out.

**7. Some times are misread.**

- `9:00:00 P.M. Ortiz joined the waiting room`, where P.M. are a caller's initials, is taken for the
  evening. Maria and Alma are Absent, though an unidentified caller waited through their case.
- The call `9:25, 2:26-cv-00127` should be that case, or be pointed out. It makes a sheet for "cv-00127",
  heard 9:25–14:26.
- README.md says that a time marked `-05:00` or `GMT-5` is the court's own. In a table, `9:00:00 -05:00`,
  `2027-01-08 09:00:00-05:00` and `8:55:00 GMT-5` are each refused as not a time. `9:00:00 GMT-5 Maria Ortiz
  joined the meeting` makes an unidentified device called "5 Maria Ortiz".

**8. Some reasons for leaving are refused.** Maria joins the meeting at 9:00, and then `9:10:00 Maria Ortiz
left (lost connection)`. That should be a leave, as `left (network error)` is. The page says "No earlier
line shows “Maria Ortiz left (” connected", and counts her as attending for the whole case.

### For the owner to decide

README.md allows each of these. I tried them, and each can put a wrong status on a sheet, or leave someone
off it, with no caution about that.

1. **Should the page say when another date has entries?** Record Alma in the courtroom before there's a
   log, open yesterday's log by mistake, and then today's. The entry stays with yesterday's, and she's
   Absent. It also goes if a log dated `2027-01-08` is replaced by the same one dated `1/8/2027`.
2. **Should every heading about the waiting room mean "in" it?** Under `Admitted from Waiting Room`, a
   party with "No" is Present, 15m 00s, and one with "Yes" is Stuck in waiting room.
3. **Should a rename claim the device's earlier time?** "Self-Help Kiosk" joins at 9:00, and is renamed to
   Robert Baptiste at 9:24. It's linked to him throughout, so whoever used it for the first case is Absent.
4. **Should a mistyped second case number get a caution?** With `Maria Ortiz, Defendant, 26-CV-0127,
   26CV0113` she waits through the first case, and its sheet doesn't mention her.
5. **Should a log cover a call whose middle it lacks?** With `9:08:00 Meeting ended`, and the judge joining
   again at 9:18:30, Maria and Alma are Absent, though no meeting was logged for ten of the 15 minutes.
6. **Do the limits that you've already accepted still stand?** Each behaves as README.md says.
   - An entry for the courtroom passes to the next log with no dates, and makes that person Present.
   - Of two namesakes, one attends and one waits, and nobody is highlighted.
   - A last call with no end time, whose meeting ends after ten seconds, makes both parties Absent.
   - A lone bare "joined" is attendance, even if it meant the waiting room.
   - "iPad was admitted" and "iPad joined", five seconds apart, are one device.

## 2027-01-09, a second review, of 0aaea54

The code is the same as above. I read it, and drove the built page in Chromium, looking where that review
didn't: a table's other columns, the list's roles and screen names, case numbers, a day with two meetings,
and files. All the logs were made up, so I can't say how common these shapes are in real exports.

I found nothing wrong with two tabs at once, files in UTF-16 or with Windows line ends, a formula in a
note in the CSV, or printing in dark mode. A sheet of 263 rows showed them all. In 350 random logs with two
clashing names, the buttons settled all 823 open lines that I pressed them for, and no stage panicked. With
7,200 lines, 100 cases and 300 parties, no step took over two seconds, the timeline's included.

The calls, the list, and the first and last lines of a log of sentences are as in the review above.

### Bugs, worst first

In 9 to 13 the sheet is wrong with no open line and no caution. The numbers go on from those above.

**9. A table's Date column is ignored, so another day's attendance counts as today's.** This is the whole log:

    Date, Name, Join Time, Leave Time, In Waiting Room
    2027-01-07, Maria Ortiz, 9:00:00, 9:30:00, No
    2027-01-08, Amara Okafor, 8:55:00, 10:00:00, No
    2027-01-08, Maria Ortiz, 9:00:00, 9:30:00, Yes

With the first call dated `2027-01-08`, Maria is Present, 15m 00s, and isn't highlighted, though she was never
let in that day. README.md says that a line or a call with another date is pointed out, as it is when the
date is in the time's cell. There are two more ways to see it:

- A `Date, Time, Name, Event` log that's all from the 7th is accepted for a call dated the 8th, and makes
  Maria Absent.
- Record Alma in the courtroom with a log whose Date column has the 7th, and replace it with one that has
  the 8th. She's Present on the 8th too. README.md says that a log with another date has its own entries.

**10. Joining a later meeting turns the morning's waiting into attendance.** The log has `9:00:00 Maria Ortiz
joined the meeting` and `9:03:00 Maria Ortiz joined the waiting room`. She's Stuck in waiting room, and the
clerk is asked whether that's another device, which is right. Now add this after `10:00:00 Meeting ended`:

    13:00:00 Meeting started
    13:05:00 Maria Ortiz joined the waiting room
    13:10:00 Maria Ortiz left

The question is gone, and she's Present, 15m 00s, for the 9:05 case. The log still never shows the morning's
two leaving, so by README.md the question should stay, and she should be Stuck until it's answered.

**11. A host's email is taken for every caller's.** Put `okafor@court.example` on the judge's line of the list,
and `maria@mail.example` on Maria's. This is the whole log:

    Host Email, Name, Email, Join Time, Leave Time, In Waiting Room
    okafor@court.example, Amara Okafor, okafor@court.example, 8:55:00, 10:00:00, No
    okafor@court.example, iPad, maria@mail.example, 9:00:00, 9:30:00, Yes

The iPad is linked to the judge, and Maria is Absent. She should be Stuck in waiting room, as she is when
`Host Email` comes after `Email`. An iPad with no email of its own goes to the judge too, so it holds back
no absence.

**12. "Maria Ortiz's interpreter" is linked to Maria if her role has that word.** Give her the role `Defendant
(needs interpreter)`. The log has `9:00:00 Maria Ortiz joined the waiting room` and `9:00:00 Maria Ortiz's
interpreter joined the meeting`. She's Present, 15m 00s, with no highlight, and an interpreter on the list is
Absent. She should be Stuck in waiting room, with that caller unidentified, as when her role is `Defendant`.
Likewise, `Maria Ortiz's attorney` alone makes a `Defendant with attorney` Present.

**13. A screen name with a comma links a device by a first name alone.** End Maria's line with the screen name
`"Ortiz, Maria"`, and add `Maria Santos, Plaintiff, 26-CV-0113`. The log has `9:00:00 Maria's iPhone joined the
meeting`. Maria Ortiz is Present and Maria Santos is Absent. Both should be Unresolved, as they are without
that screen name, since README.md says that a first name is only a suggestion. It's the same with tabs
between the cells.

**14. A table of events ignores its Email column, so two callers become one.** Put `maria@mail.example` and
`alma@mail.example` on their lines of the list. This is the whole log:

    Time, Name, Email, Event
    8:55:00, Amara Okafor, , Joined the meeting
    9:00:00, iPad, maria@mail.example, Joined the waiting room
    9:02:00, iPad, alma@mail.example, Joined the meeting
    10:00:00 Meeting ended

Maria should be Stuck in waiting room and Alma Present, as they are when the table has join and leave times.
The page shows one unidentified "iPad" with one connection, which was let in at 9:02. Give it to Alma, and
Maria is Absent. Give it to Maria, and she's Present and Alma is Absent. Neither sheet has a caution.

**15. A case number that ends in a letter is cut short, even with a comma after it.** The calls `9:05-9:20,
26-CR-0113 A, State v. Ortiz` and `9:25-9:40, 26-CR-0113 B, State v. Baptiste` should make two sheets, since
README.md says that a comma settles where a number ends. They make one, for 26-CR-0113, titled "A, State v.
Ortiz" and heard at both times. The defendants who are listed under those numbers are on no sheet, with a
caution that their cases weren't called.

**16. Two kinds of list are misread, with no open line.** The damage is plain to see on the sheets.

- `Alma Reyes, Witness, 26-CV-0113, Alma | Legal Aid` should give Alma that screen name. It makes a person
  called "Alma Reyes, Witness, 26-CV-0113, Alma", who is expected at every case, and to whom `Alma Reyes` isn't
  linked. Quotes don't help, and a stray tab at the end of a line does much the same.
- Drop in the list as a file whose lines end in a carriage return alone. It should be four people, or be
  pointed out. It's one, the judge, who is given Maria's device, and nobody else is on a sheet.

### For the owner to decide

README.md allows each of these, or is silent. I saw each, with no caution.

7. **Should "Meeting started" end the connections from before it?** Maria joins at 9:00, and the morning has no
   leave and no `Meeting ended`. After `13:00:00 Meeting started`, she's Present for a case at 13:05.
8. **Should a move be pointed out if that name isn't connected?** Maria joins the meeting, and then `9:03:00
   Maria Ortiz (Defendant) was moved to the waiting room`. That's taken for a second device, and she's Present.
9. **Should a column that the page doesn't know get a question?** In a log, a row whose `Status` is "Not admitted"
   is Present, beside one with "Waiting room". So is a row whose `Meeting` is another department's. A `Time
   Zone` of "UTC" is passed over, which made a party who came Absent. In the list, a fourth column headed
   `Attorney` is taken for a screen name, so the attorney's device makes the client Present.
10. **Should a phone number outweigh someone else's name?** "Alma 555 010 4477" is linked to Maria by her
    number, and Alma is Absent.
11. **Should each printed page name its case?** A sheet with more than about 15 rows runs on to pages that have no
    case number and no "Draft".
12. **Should Ctrl+Z take back "Set aside"?** Paste the three texts, set a line aside, and press it in the log. The line
    stays aside, and the browser empties the list, which was pasted last. Ctrl+Shift+Z brings that back.
