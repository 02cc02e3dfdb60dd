# Reviews

The five bugs below have since been fixed, and so has the gap that the last email can be a call-off with no word of the job's new time. The owner has left the other gaps as they are.

## 2027-01-08, of df2914f

Three bugs, all in what people are told about a job's time. None loses data or lets anyone do what isn't theirs. The scenes begin at 09:00 UTC on Monday 1 March 2027. Unless they say otherwise, the household is in Europe/London, Olga is the organizer, and Ann and Bo are free on Tuesday from 18:00 to 21:00 and on Saturday from 10:00 to 14:00. The sofa takes 60 minutes and is confirmed for them on Tuesday at 18:00, and those emails have arrived.

### Bugs, worst first

**1. In Havana, the page is an hour away from the emails and from a job's hours, with no warning.**
- **Input:** a new household in America/Havana, in Chromium 156. (A scene runs in Chromium if it takes a screenshot.) Ann and Bo each type in a free time on 2 March from 18:00 to 21:00. Olga lists Sofa, for 60 minutes, and Shed, for 60 minutes with hours from 18:00 to 19:00. She confirms Sofa, and then changes its start to 18:30.
- **Right answer:** the page and the emails give the same times, and Shed is at first suggested for 18:00. NOTES.md says that all times are shown in the household's zone.
- **What it did:** the page had Sofa at 6:00 PM, and the crew was emailed "19:00 to 20:00 CDT". After the change, the page had 6:30 PM and the email "19:30 to 20:30 CDT". Shed got no time: "A crew is free, but only outside its limits."
- **How far it goes:** of the 598 zones on offer, this browser and the server disagree only about America/Havana and its alias Cuba, until mid-March 2027. A phone with older zone rules may disagree about others. I didn't try one.

**2. After the relay has been down, someone can be left with a confirmation that nothing ever takes back.**
- **Input A:** the relay goes down. Olga calls off the sofa, renames it "Take the couch to the tip", gives it hours from 18:45 to 21:00, and confirms it. The relay is back two minutes later.
- **Input B:** Ann and Bo are also free on Monday from 10:00 to 12:00. The relay goes down. Olga changes the sofa to Saturday at 10:00, then to Tuesday at 18:30, and 25 minutes later to Monday at 10:00. The relay is back on Monday at 11:30.
- **Right answer:** Ann's emails tell her that she isn't needed for "Sofa" on Tuesday at 18:00. NOTES.md says that someone whose emails have reached them turns up for just the jobs that still need them, and README.md said that this was tested "whichever emails are held up". In A, NOTES.md's line on stale call-offs allows what happened, so its two rules conflict.
- **What it did:** in A, her only further email was "You're confirmed for “Take the couch to the tip” on Tuesday 2 March, 18:45 to 19:45 GMT". Only its link shows that it's the same job. In B, she got two call-offs, for Saturday at 10:00 and for Tuesday at 18:30, neither of which she had heard of. Neither says that she's free at 18:00, or in no crew. Either way she'd turn up at 18:00, as would the reader in src/crew_mail.tests.

**3. A job that runs through the clocks going back is given a wrong start and no length.** This is small, since it takes a job in the night, once a year.
- **Input:** Ann and Bo are also free through the night of 30 to 31 October 2027. Olga changes the sofa to 31 October at 01:30.
- **Right answer:** 01:30 BST to 01:30 GMT, or other words that show that it starts at the first 01:30 and takes an hour.
- **What it did:** the email said "Sunday 31 October, 01:30 to 01:30 GMT", though 01:30 GMT is when it ends. The page said "1:30 AM – 1:30 AM".

### Gaps for the owner to decide
README.md or NOTES.md allows each of these. I tried them all.
- **Nobody hears of an email that's lost.** The relay stayed down while Olga changed the sofa to 20:00, and until that had ended. Her form said that the crew "is told by email", Ann never was, and no screen said so.
- **An organizer isn't told when a move-out calls off their own crew.** While Olga had "Move Bo out?" open, another organizer confirmed her and Bo for the sofa. She accepted. The question named no job, and her only email says that she's confirmed.
- **The last email can be a call-off for a job that's still on.** Olga changed the sofa to Saturday with the relay down, and to Tuesday at 19:00 once it was back. Ann got the new time, and then "You're no longer needed for “Sofa” on Tuesday 2 March, 18:00 to 19:00 GMT", with no word of 19:00.
- **Until the zone is set, hours are in UTC and the page isn't.** In New York, a job with hours from 9:00 to 17:00 was suggested and confirmed for 4:00 AM. Its card said "UTC" until the zone was set, and the crew then stayed at 4:00 AM.
- **"I'm free then" can lapse in two minutes.** Bo pressed it at 09:13, for 09:15. By 09:16 the job was short of hands again, and asked him for 09:30.
- **A chain breaks at a job that's done out of turn.** With C after B after the sofa, and B marked done, the sofa could be changed to four days after C.
- **Setting the server's clock back** left a crew due after a job that had lost its own.
- **Look-alike names** are accepted: "Аnn", with a Cyrillic А, could be invited beside Ann.

### What else I tried, and found right
- **The built server, against a model of my own,** over both of London's clock changes: 7,406 cards, 194 confirmations and 511 changes of time, with hours, chains, call-offs and jobs done early. They agreed on every one.
- **Callers:** a visitor, a housemate on organizers' calls, eight changes at once to one time and to one job, a kill with email queued, repeated and withdrawn invitations, and an ADMIN_EMAIL that's already taken.
- **Email through a real SMTP socket:** control characters, emoji and header-like text in titles and names. One address that's refused, deferred or hanging didn't hold up the others. A deferred email was sent five minutes later, after a restart.
- **The page:** a reload, Forward and a change of zone with the time form open, a change of time under an open "Drop out" question, an edit that's overtaken by a confirmation, Santiago's midnight clock changes, random steps on some screens, and a phone 320 pixels wide.
- **Size:** with 20 people, 200 free times each and 100 jobs, the board took 0.25 s for random times, and 2.3 s for times that were built to be slow. Twenty of the slow ones at once took up to 9 s.

## 2027-01-08, of d4fb6c9

A second review of the same code, which looked where the first didn't: invitations and accounts, the job forms, long text, languages and saved data. It found two more bugs, and didn't try the three above again. The scenes begin as those above do, and Cy lives there too.

### Bugs, worst first

**1. Inviting a second person at one address turns the first into the second, with no warning.** A couple, or a parent and child, may share an address.
- **Input:** under Household, Olga invites Di at family@example.com. Before Di has accepted, Ann lists "Move the piano", and ticks Di as someone who must be there. Olga then invites Ed at family@example.com.
- **Right answer:** Olga is told that the address is Di's, and nothing changes unless she means it to. It's refused like that once an invitation has been accepted. NOTES.md says that someone who is invited counts as a housemate straight away, and that a person is never removed. The piano should go on requiring Di, since nobody has edited it.
- **What it did:** it said "The invitation is on its way." Di was gone from the household, and wasn't among those who have moved out. Her link had stopped working. The piano said "needs Ed". Once Ed had accepted, and he and Ann had offered a time, it was suggested for those two, with "Ed must be there." The built server also replaces Di with Ed.

**2. On a phone, one long name makes everyone's "Who's free" chart unreadable.** It's on every job's screen, and on "Change the time", which its ticket asks to fit a phone.
- **Input:** Cy renames himself "María Fernanda Rodríguez García", which is 31 of the 40 characters allowed. Olga opens the sofa's screen in Chromium, 390 pixels wide. Cy needn't be in its crew.
- **Right answer:** the chart and its hours can still be read, as they can with a short name, when the day is 239 pixels wide.
- **What it did:** the day's 18 hours were 55 pixels wide in every row, and "6 AM", "12 PM" and "6 PM" were printed over each other. At a width of 360, the day was 25 pixels wide, and the page scrolled sideways. There, "Christopher Montgomery-Smith" left 44 pixels, and "María de los Ángeles Fernández García" left none. At 1280 there's room.

### Gaps for the owner to decide
Nothing in README.md or NOTES.md rules these out. I tried them all.
- **Mending a mistyped address strands a job.** Olga withdrew Di's invitation, and invited her at the right address. A job that required her then said "It needs Di, who has moved out", though Di was listed as a housemate. Its form had two boxes called Di.
- **Someone can't move back in once their name is taken.** Bo moved out, and another Bo was invited. "Move back in" is refused, and an organizer can't rename either. Nor can someone who has moved out be invited at their own address under another name.
- **Limits that can never be met are accepted.** A job for Saturdays, from Tuesday 2 to Friday 5 March, was listed under "Short of hands", which says that it gets a time "as soon as enough people are free".
- **An invitation that has expired still shows as "Invited".** After eight days its link was dead, and nothing told the organizer.
- **A job goes on saying that someone "has moved out"** after they've moved back in.

### What else I tried, and found right
- **Upgrades:** data saved by builds of 2bcc155, 6db4162 and 8a7605c kept its people, crews, history and totals, and then took a change of time, a job done and a move back in. Going back to 6db4162 with jobs that had hours was refused, and lost nothing.
- **The data folder:** a journal that had lost records, or was emptied, removed or corrupted, stopped the server with a reason. So did a second server on one folder, and DATA_THERE with no data. A linked folder worked. I couldn't try out/backup, since `stet deploy docker` doesn't run with this copy of Stet.
- **Accounts:** lost replies to an invitation and to a new password, odd addresses, and an organizer who is demoted with a question open. A restart didn't undo a changed password, or bring back a first organizer who had moved out. When a session ended, a half-typed job was kept for its owner and not shown to the next person. A leaver's open tab got no later job.
- **The page:** two people editing one job, leaving a half-filled form (its title is quoted on return), strokes on a slow network or that end off the calendar, a screen left open overnight, sorting and searching 60 done jobs, and eight browser languages. Markup in a title was escaped, in the server's first drawing too.
- **Who joined first:** people who were invited 2 ms apart kept their order. Only a script with no pause between invitations got some swapped.
