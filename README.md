# Appearances

This is a web page for a court clerk. You paste a video hearing's join and leave log, the times when the
cases were called, and a list of who was expected. It gives you a draft appearance sheet for each case,
which allows for dropouts and second devices, and highlights anyone who was in the waiting room while
their case was heard. You can then add who was in the courtroom, and sign each sheet.

To start it, run this command in the project's folder, and open http://127.0.0.1:8080.

    stet run --watch

It needs Stet, and Node 22.15 or later. Stet's pages are experimental, and this one has only been tried in
Chromium. It has no server, so your work is kept in your browser until you press **Start over**.

## Making a sheet

The page has four stages. Follow this short example through them, or press **Try an example morning** for
a longer one.

**1. Paste.** Put this in **Connection log**. You can also drop in a file for any of the three texts.

```
8:55:00 Amara Okafor joined the meeting
9:00:00 Maria Ortiz joined the meeting
9:02:00 Alma Reyes joined the waiting room
9:03:00 iPad joined the meeting
9:10:00 Maria Ortiz left
9:11:00 Maria Ortiz joined the meeting
9:30:00 Meeting ended
```

Put this in **Case calls**.

```
9:05-9:20, 26-CV-0113, Hale v. Ortiz
```

Put this in **Expected participants**, which is called the list from here on.

```
Amara Okafor, Judge, all
Maria Ortiz, Defendant, 26-CV-0113
Alma Reyes, Witness, 26-CV-0113
Robert Baptiste, Plaintiff, 26-CV-0113
```

If the page can't read a line, or has a question about it, it points that line out under the text. You
then mend it, answer the question, or set the line aside, which puts "# " before it so that it isn't read.
This example has no such line.

**2. Identify.** The page links three of the devices to people by their names, but it can't tell whose
“iPad” is. That might be Robert, so for now he's Unresolved, and not Absent. Say that you know it was an
observer, and press **Not a participant** beside it.

**3. Timeline.** This shows the log becoming the record a step at a time, and who was where at any second.
There's nothing that you have to do here.

**4. Sheets.** You can print a sheet, download them all as CSV, or press **Copy as text**, which gives this.

```
DRAFT APPEARANCES
Case 26-CV-0113 Hale v. Ortiz
Heard 9:05–9:20

Amara Okafor, Judge: Present, attended 15m 00s
Maria Ortiz, Defendant: Present, with dropouts, attended 14m 00s
  1 dropout, 1m 00s: 9:10:00–9:11:00
Alma Reyes, Witness: Stuck in waiting room
  In the waiting room, 15m 00s: 9:05:00–9:20:00
Robert Baptiste, Plaintiff: Absent

Alma Reyes was in the waiting room for 15m 00s while this case was heard, and attended none of it.
```

This is also where you record who was in the courtroom, add people and notes, and sign. **Read the
[limits](#limits) before you trust a sheet,** since in each of those it can be wrong and not say so.

## Words used here

- A **call** is one time that a case was heard. A case can be called more than once.
- A **connection**, or a **caller**, is one device's time in the log, from joining until leaving. It's
  **unidentified** until it's linked to someone on the list, or you say that it's not a participant.
- A device **points to** whoever its name or number suggests. A **sure match** is someone whom it fits so
  well that the page links it for you. A **decision** is your own answer about a caller.
- A **short dropout** is a gap of up to 2 minutes between two of a person's connections. You can change that
  limit on the timeline. It isn't time attended, and a longer gap is listed as time not connected.
- An **entry** is your record that someone was in the courtroom.
- An **open line** is anything under Paste that you still have to settle. It's a line that's unread, a
  question such as the one about the court's clock, an entry or a note that has lost its row, or a device
  that's **in question** because you edited the list after deciding on it.
- A **caution** is a sentence on a sheet that its reader should know, such as who was kept waiting.

## What is proved, and what is only tested

Stet's compiler proves these of every sheet, for any callers, entries and limit on a short dropout.

- **A person on two devices is counted once for each second.** Their time attended is exactly the seconds
  of the case in which one of their devices was in the hearing, or an entry puts them in the courtroom.
- **Waiting room time never counts as attendance.** Their time waiting is exactly the seconds in which one
  of their devices was in the waiting room, and they weren't attending in another way.
- **Dropouts remain visible.** The seconds that are counted and marked as a dropout are exactly those of a
  short gap between two connections that no entry covers.
- **Nobody is marked absent while an unidentified caller from that period is unresolved,** whichever room
  the caller was in.

Many of [the other rules](#the-rules) are proved too, and each of those is marked *Proved*. Whatever isn't
marked is only tested.

The proofs begin once your three texts have been read, and end before anything is drawn. **If a line is
misread or passed over, a sheet can be wrong though every proof holds.** So these jobs are only tested.

- Reading the three texts and an entry's times is only tested. That includes which lines are pointed out or
  passed over, where a screen name ends, which room someone is in, pairing joins with leaves, when a meeting
  starts and ends, times in UTC, each call's number, date and end, and each person's cases. The tests use
  made-up logs, and not any video service's real exports.
- So is finding whom a device points to, and the times that a rename sets apart, and that a device which
  should be linked for you is.
- So is saving your work, and giving the rules the right texts, decisions, clock, dropout limit, open lines,
  entries, notes and signatures. That includes finding a decision again after an edit to the log.
- So is all that's drawn, worded or exported, such as the highlight's color, the remarks, the notes and the
  lengths in a caution, and that every form of a sheet shows only what a signature covers.
- That the page never stops with an internal error is only tested too.

## Limits

In each of these a sheet can be wrong with no caution. Each says what to do about it.

In a log of any kind:

- **A line or a row that begins "# " counts as set aside,** even if that's a caller's name. Remove the "#".
- **One name's two lines within ten seconds are one move,** even if they were two iPads. Rename one.
- **A lone "joined" that names no room is attendance,** even if it meant the waiting room. Add "the waiting room".
- **"Hung up in the waiting room" doesn't end a wait,** nor does "timed out in" or "disconnected in".
  Write "left".
- **"Was moved to the main room" is an admission,** so the time before a breakout may turn into waiting.
  Write "returned to".
- **A move under a name that isn't connected is another device,** so the first may go on attending. Write
  the name as it joined.
- **A rename takes the device's earlier time with it,** so a kiosk's earlier user is Absent. Write a leave
  and a join in its place.
- **A rejoin to the waiting room at the same time as a leave shows no dropout.** Make it a second later.
- **Initials such as "P.M." after a time move it.** Write the time's own AM or PM before them.
- **"Meeting started" ends no earlier connection.** Add "Meeting ended" where the earlier meeting stopped.
- **A later meeting can withdraw an earlier "another device?" question,** so waiting counts as attendance.
  Answer it before you paste the later one.
- **A log covers a call though it lacks the middle,** so whoever came then is Absent. Paste every meeting's
  log.

In a log that's a table:

- **A row with no leave time attends through that name's later waiting.** Fill in when it ended.
- **Any heading about the waiting room means "in" it,** so `Admitted from Waiting Room` reads backward.
  Delete that column, or swap its Yes and No.
- **The first heading with "Email" is the caller's,** even `Host Email`. Rename that one to `Host`.
- **A table of events ignores emails,** so two callers with one name become one. Give them different names.
- **A column that the page doesn't know is ignored,** such as a `Status` of "Not admitted", a `Meeting` or a
  `Time Zone`. Write "Waiting room" in such a cell, set other meetings' rows aside, and put "UTC" after
  each time.

In the calls and the list:

- **A last call with no end time ends where the log does,** so whoever hadn't yet come is Absent. Give it
  one.
- **An ending such as " AB" or " - A" isn't part of a case's number,** so two cases can share a sheet. Write
  `26-CR-0113-AB`.
- **A mistyped case number after a comma can pass for a screen name,** which leaves its person off that
  sheet. Put semicolons between cases.
- **Namesakes on the list are one person,** with only a note under Paste. Give them different names.
- **Every cell after the cases is the person's own screen name,** even under a heading such as `Attorney`.
  Delete that column.
- **A screen name with a comma is two,** so `"Ortiz, Maria"` links any Maria. Leave the comma out.
- **A "|" or a stray tab makes one name of most of a line.** Delete it.
- **A file whose lines end in a carriage return alone is one line.** Save it as CSV UTF-8, or paste it.
- **A phone number outweighs someone else's name,** as in "Alma 555 010 4477". Correct it under Identify.

In your own work:

- **Decisions can pass between logs with no dates,** to a caller with the same name and time. So do entries
  and notes, and a signature if the sheet reads the same. Press **Start over** each day.
- **Entries stay with the date as the log wrote it,** even if it was the wrong log. Put that log back to
  see them, and enter them again with the right one.
- **A sure match who joined your choice can drop out unasked,** if the device no longer points to them at
  all, or already did when you decided. Give it to them again.
- **A decision is lost if you change both a caller's name and its join time,** and it comes to match someone
  else. Decide again under Identify.
- **Ctrl+Z doesn't take back "Set aside",** and may empty another text. Press Ctrl+Shift+Z, and delete the
  "# " by hand.
- **A long sheet's later pages have no case number and no "Draft".** Keep its pages together, or mark them.

## The rules

### Times and dates

- `1:30` with no AM or PM is in the afternoon, as are the hours up to 6, unless it's written `01:30`.
- A session lies within one of the court's days, so a line or a call with another date is pointed out as
  unread. A call's date only needs the same numbers as the log's, so 1/8 passes for 8/1.
- A table's column that's headed `Date` does all that a date in the time's cell does. A blank cell gives no
  date. One that can't be read, or that disagrees with the time's own date, is pointed out.

If a log has times marked `UTC`, `GMT`, `Z` or `+00:00`, you're asked once, under the log, how far the
court's clock is ahead or behind. Zero is an answer. Until then nothing in the log counts, and everyone is
Unresolved. Those times and their dates then move before anything else is judged, so a session may pass
midnight in UTC, and every sheet says how far they moved.

- Any other time is the court's own. That includes one marked `EST`, `-05:00` or `GMT-5`, and every time in
  the calls. But an offset is only read as in `2027-01-08T09:00:00-05:00`. Delete one that's written another
  way, or its row is pointed out, and in a sentence it becomes part of the name.
- The mark has to follow the time, in the same cell. A `Z` with a space on each side is taken for the start
  of a name.
- Your answer is kept until you press **Start over**, and applies to the next log too, so check it when the
  clocks change. Changing it keeps your decisions, unless the session's date changes.
- A date that has to move needs its year. If either of its numbers could be the month, and no other line
  shows which, it's the first.
- `1:30 UTC` with no AM or PM is in the morning, unless that would put it between 1:00 and 6:59 at the court.

### The calls and the list

- A call is written as `9:05-9:21, 26-CV-0113, Hale v. Ortiz`. With no end time, it runs until the next, and
  the last until a log with everyone gone ends.
- A case's number runs to its last word with a digit, before any comma and any "v." or "re". If that takes
  too much or too little, put a comma after the number. A lone letter between the number and its comma, or
  the end of the line, is part of it. A number such as `2:26-cv-00127` is never a time.
- A person is written as `Maria Ortiz, Defendant, 26-CV-0113; 26-CV-0127, (555) 010-4477`. The cases can be
  `all`, and any phone numbers, emails or screen names go last.
- Every sheet names the case numbers that are on the list but weren't called. Something among a person's
  phone numbers and screen names is named too if it has its letters and numbers in the same places as a case
  that was called, since it may be a slip that followed a comma.

### The log's lines

A line is written as `09:01:12 Maria's iPhone joined the waiting room`, and likewise with `was admitted`,
`joined`, `was moved to the waiting room`, `is waiting to be admitted`, `renamed to …`, `left`,
`Meeting started` or `Meeting ended`. A log can also be a table, with commas or tabs, under a heading such
as `Name, Join Time, Leave Time, In Waiting Room` or `Time, Name, Event`.

- Someone with no leave is counted until their meeting ends, or else until the log or the last case does.
- A line that says something hasn't happened, such as "was not admitted", "wants to join" or "may be
  admitted", is pointed out as unread.
- A line or a row that's just about audio or video moves nobody, as with "audio connected" or "turned off
  their camera". Nor does a mute or a raised hand. It's passed over if that name is connected, and is
  otherwise pointed out. In "Court Video joined", the capital shows that "Video" is part of the name.
- A join, a move or a leave counts as it would without such words after it, as in "joined the meeting
  (muted)". "(dialed in)" or "(called in)" after an arrival is passed over too.
- "Joined and was put in the waiting room" is one arrival there. Any other line that tells of a move and of
  something more, such as "left and rejoined", is pointed out, so write it as two.

### Telling waiting from attending

Where the page asks which room someone is in, they count as waiting until you press **Waiting room** or
**Hearing**. Your answer is written at the end of that line, so delete it to be asked again. Later arrivals
are judged with it in place.

These rules are about lines and rows that speak of the waiting room.

- A line that mentions the waiting room never starts attendance, unless it's an admission. If its other
  words can't be read, it's pointed out. So is a sentence in which someone with "Lobby" or "Waiting" in
  their name joins the hearing.
- "Is waiting to be admitted", "is waiting to join", "is waiting in the lobby" and "is in the waiting room"
  put that name in the waiting room, or leave it there.
- A table's row is in the waiting room if any cell but its name says just "Waiting room", "In waiting room"
  or "Lobby", in any capitals, whatever the heading or the other cells say. So is one with a "Yes" under any
  heading about the waiting room. You're asked if a cell speaks of waiting or a lobby in other words, or if
  a row's name has the waiting room in brackets.
- If a table shows the waiting room nowhere, in its heading or its rows, every sheet says that the log can't
  tell waiting from attending.

These are about admissions. An arrival is **bare** if neither its words nor its row name a room. "The
meeting", "the hearing" and the like name one.

- A row whose event is "Admitted" or "Admitted to the meeting" is an admission, even if it's marked as in
  the waiting room. "Admitted to the waiting room" isn't.
- "Admitted" and "joined" within ten seconds are one move.
- A log may show an admission as leaving the waiting room and then entering the hearing. Up to two seconds
  between those count as waiting, and not as a dropout.
- The plain word "joined" is an admission if the name is still waiting, or left the waiting room up to two
  seconds before, and then you're never asked. A bare "rejoined", "reconnected", "entered" or "dialed in"
  isn't an admission.
- Someone who "left" or "disconnected" while waiting has left the waiting room too, so a plain "joined"
  within two seconds is in the hearing. But that gap is a dropout.
- A return, such as "returned to the main room" or "was moved back to the meeting", only admits a name that
  already counts as waiting. For anyone else who is connected it gets a note, changes nothing, and raises no
  question about other arrivals. For a name that isn't connected, it's an arrival in the hearing.

These are about the room of a bare arrival.

- It was waiting if an admission follows it on that connection, or if its next move is "left the waiting
  room". So was one that "joined the meeting", if its next move is an admission. In those last two cases the
  later line gets a note.
- An admission doesn't follow an arrival if the device was moved to the waiting room in between, since it
  ends that later wait. So it neither settles a question about that arrival, nor raises one about others. An
  "is waiting" line in between isn't a move.
- Otherwise you're asked if that screen name was last in the waiting room, or is a waiting phone number with
  more words around it, or if that device's next line says that it "is waiting", passing over a mute or a
  rename.
- Once any bare arrival in a log is followed by an admission, you're asked about every one that would be in
  the hearing unasked, whether it's a name's first or a later one.
- A second plain "joined" doesn't admit someone who only counts as waiting because you've been asked about
  their first. It's asked about too. The same goes if the first was a bare "rejoined" or the like, and is
  only asked about because another bare arrival was admitted.
- A row with a join time and a leave time is an arrival too. If it's bare, and comes more than two seconds
  after that name's stay in the waiting room, you're asked. Once an admission has followed such a row, you're
  asked about every bare row that isn't itself an admission. Such rows are only judged against each other,
  and not against a log's other lines.
- Any other bare arrival is in the hearing, with no question.

### Two devices with one name

- If a name arrives while it's already connected, and the log never shows both leaving, you're asked whether
  it's another device. Until you answer it's the same one.
- If a leave could be from either room you're asked which, and until then it's from the hearing.
- If one of the two is renamed while there's one in each room, you're asked which room it's in.
- Once the two have shared a room, the log can't say whose earlier times are whose. So a rename sets those
  times apart, as "iPad (before a rename)", and an admission no longer settles a question about an arrival.

### Linking devices to people

A device points to someone by a first or last name, a nickname, a role or some digits, as well as in the
ways that make a sure match. Anything short of a sure match is only a suggestion.

- A sure match needs a full name, a whole phone number, or a name or email from your list. There's none if
  someone else fits in one of those ways or by first and last name, or if one of the device's earlier names,
  taken alone, points only to other people. Times that a rename set apart never have one. *Proved.*
- A whole phone number has ten digits. A full name may have words from the person's role beside it, as in
  "Maria Ortiz (Defendant)". But it's only a suggestion if such a word follows the name and "'s", as in
  "Maria Ortiz's attorney", or if the role has that word only in brackets.
- If an earlier name points to someone else, both people are suggested.
- A caller with no sure match and no decision is unidentified. Only you can rule a caller out, and a caller
  is only ever linked to people on the list. *Proved.*
- You can give a device to several people, and decide separately on two callers with the same screen name.
  Your decision covers the connections that you saw, and not a later caller with that name.

### "Not a participant"

- It lapses just while the caller has a sure match that they didn't when you decided, or points to someone
  whom they didn't then. With a new sure match they're linked, even if that person was already suggested,
  and otherwise they're unidentified again. *Proved.*
- You can always rule them out again. *Proved.*

### Editing the list after a decision

A name that changes by more than its capitals, spacing or punctuation is a new person.

- However you edit the list, a device stays with each person on it whom you gave it to. A new sure match
  joins them, and nobody else does. With none of them left and no new match, it's unidentified. *Proved.*
- A device that you gave to people, and that still has some, is **in question** just while one of those you
  chose is off the list, or it points to someone who doesn't have it and whom it didn't point to when you
  decided. *Proved.*
- While someone you gave a device to is off the list, nobody is marked absent from a case that it was on
  for, until you answer. So correcting their name can't make them Absent there. *Proved.*
- An answer leaves the device with just the people in that answer, and no longer in question. *Proved.*

A device that's in question stays with its people, and Paste and Identify show it with the names. Change who
has it, press **Keep it as it is**, or undo the edit. That the button gives the right answer is only tested.

- After an answer, only a further edit can raise the question again. A reload doesn't close it, nor does
  deciding about another caller.
- A device is one open line, however many people or connections it's about. Each connection goes by its own
  decision, and the line says which are meant if that isn't all of them.
- Keeping it takes it from nobody, so someone who is then put back on the list has it again. Changing who
  has it replaces your earlier choice. After either, a sure match who had joined it counts as someone you
  chose.

### Editing the log after a decision

- A decision stands while its connection keeps its names and the line that it began with. So you can add
  earlier lines about it, or later ones.
- If that line is changed or removed, the callers that it might have become are unidentified until you
  answer, whatever their names. They're those with one of its names, and any new name with its join time or
  its sure match. A connection that you've decided on, and that hasn't changed, is left alone.
- You're also asked again about the later part of a connection that an edit cuts in two, about two with
  different decisions that become one, and about one that gains a name which points only to someone else,
  even someone who is put on the list later.
- A log with another date has its own decisions. If it may be the same day, because the date is missing or
  written differently, you're asked again.

### Let in as the case is called

Someone is **on time** for a call if they first attend it, by video or in the courtroom, less than 60
seconds after it starts. Each call has its own first minute, but one that's shorter than two minutes has
none.

- Being on time excuses just the seconds of the call before they came in, and adds nothing to the time
  attended. Where two calls of one case overlap, a second is only excused if both of them excuse it. Their
  status goes by the rest of the case. *Proved.*
- So someone who is plain Present missed nothing after a call's first minute, and nothing at all of a call
  that's shorter than two minutes. *Proved.*
- The caution about their waiting goes by the rest of the case too. The CSV's columns of seconds and the
  colored bars still go by every second.
- One remark, such as "On time, from 9:05:35 and from 9:45:20", takes the place of those about the excused
  seconds. Someone who was there from the start has none. If those seconds have a dropout, the remark is "On
  time, from 9:05:20 (after a dropout)", so that it remains visible.
- An unidentified caller isn't on time, since the page can't tell whose device it is. So the caution that
  names them gives all of their waiting.

### Statuses and the highlight

The statuses below are *Proved*. The first three leave out any seconds that being on time excuses.

| Status | It means that they |
|-|-|
| Present | attended, and missed nothing |
| Present, with dropouts | attended, and missed nothing but short dropouts |
| Present in part | attended, and also waited or weren't connected |
| Stuck in waiting room | waited, and attended nothing |
| Dropped out | neither attended nor waited, but had a dropout or came and went within a second |
| Absent or Unresolved | did none of those things |

- So nobody is Absent or Unresolved if a device that's linked to them was on during the case, or you
  recorded them in the courtroom for any of it. Someone with no connection and no entry is always one of the
  two. *Proved.*
- Someone is highlighted just if they have any time waiting, even one second, that being on time doesn't
  excuse. Someone who waited during a call and attended none of it always is, whatever they did in the
  case's other calls. *Proved.*
- A leave and a rejoin with the same time take nothing from the time attended, and leave someone plain
  Present. The remarks list them as too brief for the log to time.

### Absent or Unresolved

Someone who wasn't seen is Unresolved if there's an unidentified caller from the case's period, or a doubt
about the log. Otherwise they're Absent. That and the next four rules are *Proved*.

- A caller is from a case's period if they were on during one of its calls, or so close to a brief one that
  a short dropout could have covered it.
- There's a **doubt about the log** just if there's an open line, or the log doesn't cover one of the case's
  calls, or it stops before one ends with people still connected. Each line that's pointed out in any of the
  three texts is taken into account.
- A log covers a call if its meeting was running at some time in the call's first two minutes, and at some
  time in its last two. The two minutes allow for a clerk's rounding.
- A meeting runs from the log's first time up to its last. It doesn't run after `Meeting ended`, until a
  later `Meeting started` or someone is in the hearing. Nor does it run before `Meeting started`, as far
  back as the last end or anyone in the hearing.

If the log doesn't cover a call, paste the missing part, correct the call's time, or add a line such as
`9:00 Meeting started`.

- A meeting that ends during a call still covers it if another is running in its last two minutes. So if the
  hearing went on in a second meeting, paste that one's log too.
- A log with neither `Meeting started` nor `Meeting ended` is taken for one meeting, even through a time
  when nobody was connected.
- If the log stops early, there's only an end for you to confirm if every call began before it stops.
  *Proved.*

### The courtroom

You can record that someone was there for that whole case, for all of their cases, or between two times. A
person may have several entries, and you can remove each.

- The first two kinds follow the calls and the list. Times are written as in the calls.
- An entry's times are only accepted if the end is after the start. *Proved.*
- An entry says where the person was, so its seconds count in any of their cases. That goes for a whole case
  too, where its call overlaps another's. Times outside all of their cases are on no sheet.
- A second in the courtroom is attended, whatever their devices were doing, and is also counted and marked on
  its own. Every other second stays as the log has it, so an entry never creates a dropout. *Proved.*
- Waiting or a dropout that an entry covers isn't tallied or highlighted, but is counted separately.
  *Proved.* Its caution gives how long there was of each. A dropout that's too brief for the log to time has
  no length to give, so it stays in the remarks.
- Recording someone in the courtroom never makes anyone Absent. *Proved.*
- An entry settles no caller, and no doubt about the log. "Also in the hearing" and "Only seen outside this
  case" go by the log alone.
- The remarks give the part of these times that's within the case, and say that the clerk entered it. On the
  timeline, the courtroom comes in at **Combine overlaps**.

### Notes, and people who weren't expected

- A note is one line on one row of one sheet. It changes no status. Clear it to remove it.
- A note, or an entry for a whole case, needs that person's row on that case's sheet. Any other entry needs a
  row of theirs on some sheet. One that has none is an open line, and such an entry counts for nothing.
  *Proved.* It's pointed out under Paste until its row is back or you remove it.
- Someone who wasn't expected can be added from a sheet, or from an unidentified caller, who is then given to
  them. They get a line at the end of the list. That they're read back from it, in their cases, is checked on
  every call.
- A blank name, or no case, is refused. If the name is already on the list, the form says so, and that person
  gains the role and the cases.

### Cautions and exports

- A caution names everyone who is highlighted, and everyone whose entries cover waiting or a dropout. There's
  also one for whatever holds back an absence, and for moved times, lines that were set aside and case
  numbers that weren't called. *Proved.*
- Each row's name, status and figures, and each caution, reach the finished sheet unchanged. *Proved.*
- Every sheet says how many lines of each text were set aside. That doesn't hold back an absence, nor does a
  case that wasn't called, or a table that never shows the waiting room.
- The screen, the printout, the copied text and the CSV have the same cautions. The CSV has them on each of
  the case's rows, or on a row of their own if nobody was expected.
- The CSV ends with "Seconds in courtroom", which are among those attended, "Note" and "Checked by". Its
  heading is always "Appearance (draft)", so it's "Checked by" that tells a signed row.

### Signing

A sheet that you sign says "Checked by" your name, isn't marked as a draft, and keeps its cautions.

- Signing is refused just if a row is Unresolved, there's an open line or the name is blank. *Proved.*
- A sheet shows as signed just while it says exactly what you last signed. If it comes to say anything else,
  it's marked as changed, until it reads as before. *Proved.*
- A changed sheet is a draft with a caution that says so. Any change in any of its forms counts, including
  its heading, a name that joins or drops off "Also in the hearing", and the dropout limit in its legend.
- A sheet has one signature, so signing again replaces it, and you can withdraw it. Neither affects another
  sheet. *Proved.*
- A signature goes with the case's number, so under a new number the sheet is a plain draft.

### Saved work

- Your texts, decisions, entries, notes and signatures last through a reload.
- **Start over** only erases your work after a yes. *Proved.*
- Entries, notes and signatures belong to the log's date as it's written. A log with another date has its own,
  and they're back if the first log is. Those that you make before there's a log, or before you answer about
  its clock, go to the next log that's read.

Work that an earlier version of the page saved still opens, with these two rules.

- Work that was saved before the page read a Date column belongs to the dates of the log that it was saved
  with.
- A decision that was saved before the page kept track of whom a device pointed to is taken to have been made
  knowing only of its sure match. So it lapses, or is in question, if the device points to anybody who doesn't
  have it, apart from a match that you overruled.

## The code

    stet prove      # proves the claims
    stet test       # runs the tests
    stet release    # writes the site to site/dist

It's all in `site/src/`, where only `state.stet` and the views have any state.

| Where | Its job |
|-|-|
| `reading/docket.stet`, `roster.stet` | Read the calls and the list |
| `reading/log.stet` | Reads the log's lines, with `tables.stet` for a table's rows |
| `reading/sentences.stet` | Reads what a line says happened, in layers, with `asides.stet`, `verbs.stet` and `phrases.stet` |
| `reading/replay.stet`, `stays.stet` | Make connections of the events and of a table's stays. `questions.stet` has what they ask, and `ids.stet` names the connections |
| `rules/matching.stet`, `linking.stet` | Say whom a device points to, and who was on it, given the list and the decisions |
| `rules/sheet.stet` | Works out a sheet. Its claims' rules are in `sheet_spec.stet`, and their lemmas in `sheet_proofs.stet` |
| `session.stet` | Puts the three texts together, and has the claims about a whole session |
| `decisions.stet` | Says what an edit does to a decision, once `lineup.stet` has found its connection again |
| `paperwork.stet`, `signing.stet` | Keep the entries and notes, and the signatures |
| `wording.stet`, `paper.stet`, `exports.stet` | Put a sheet into its final words, and into text and CSV |
| `saved.stet`, `older_work.stet` | Define what's saved, and list and open its earlier forms |
| `state.stet`, `views/` | Hold the clerk's work, and draw the stages |

It uses Stet's look, data table, code field, uploads, icons, tabs, dialog, toasts, tooltips and
MultiSelect. These parts were left:

- extra/zoomable scales a whole picture, where the timeline has to stretch only its time. Choosing a
  case does that.
- The timeline's rows aren't an extra/data_table, since they share one axis, its bands and a cursor.
- extra/data_table's grid edits cells in place, but a row's entries and note need a form, so they use a
  dialog.
- extra/undo isn't needed, since a decision, an entry or a signature is taken back where it was made,
  and erasing asks first.
- extra/panes, menus and shortcuts had no job, with one stage on the screen and few commands.

### The tests

The page tests are in `views/`, each file named for a view or a subject. They share `views/steps.tests`,
which also says why some have a longer time limit. They read figures that were worked out by hand back from
the page, and compare the cautions in print, as text and in the CSV. One pastes the example above.

The main test, `acted_out.tests`, acts out random sessions, with renames, shared screen names, recesses,
entries for the courtroom, and calls that overlap or are just under two minutes long. It writes each log as
sentences or as either kind of table, answers the questions truthfully, and compares every second and every
status with what really happened. It has its own model of who was on time, and looks for the entries' times
in the text and the CSV.

That test is exact only where a log can be. It keeps lines about two devices with one name over ten seconds
apart. If one of the two is renamed after they've shared a room, it only checks that nobody gains
attendance or an absence from the earlier times. Other tests do these things:

- Let such lines run together, and check that the name never attends when none of its devices did.
- Compare the arrivals' rooms and questions with a slow model.
- Add and remove a log's lines after a decision, and check that the device is still its user's or is
  unidentified.
- Respell, add and delete people after a decision, and check that nobody who was given the device is absent.
  Mix such edits with answers, and compare when a line is open with a model.
- Add words to a line that puts someone in the waiting room, and check that they attend nothing.
- Put another clause on a line, and check that its move still counts or the line is pointed out.
- Cut a log off at any minute, and check that this makes nobody absent.
- Write a log in UTC, and compare it with the same one on the court's clock.
- Write a table with a Date column, and compare it with the same one dated in its times.
