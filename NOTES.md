# Notes

## Rules that always hold

### Who may see and do what
- **A visitor** sees nothing of the household, and can't join without an organizer's invitation.
- **A housemate** sees every job, when each housemate is free, and how much each has helped. They list jobs, and edit or remove those that they listed.
- **Only a member of its crew** marks a job done, or drops out of it.
- **Only an organizer** confirms crews, changes their times, edits or removes someone else's job, invites people, gives roles, moves people out and back in, sets the household's name and time zone, and sees email addresses.
- **Only an organizer or one of its members** calls off a crew, unless it falls through with an earlier job's.
- **Someone who has moved out** sees and does nothing, is never suggested or confirmed, and stays in no crew whose time hasn't ended.
- **Someone who moves back in** is a plain housemate with no free times, whenever they left.

### People and their free times
- Nobody is given a name that another housemate has, and nobody changes someone else's name.
- An invitation never changes who someone is, or whom a job requires.
- A person is never removed, since jobs and their history go on naming them.
- Nobody changes someone else's free times, except that moving them back in clears them all.
- Nobody withdraws a time while they're confirmed for it. A member does so only by dropping out, so that the rest of the crew is told.
- No two of a person's free times touch. Those that would touch or overlap become one.

### Jobs and their limits
- A job takes at least two people. It's listed in the lister's own name, stays in it, and isn't edited or removed while it has a crew.
- A last day isn't before the first, an until is after its from, and a job's hours aren't shorter than the job.
- No job on the list comes after itself, even through others.
- A time is within a job's limits if every minute of it is within the job's dates and hours, in the household's zone, and each listed job that it comes directly after is confirmed to end by its start. A job that's removed or done holds nothing up.
- No limit stops a member marking a job done, and a change of zone leaves confirmed crews alone.
- A job that's done stays done, is never back on the list, and counts once. It's recorded as it was confirmed, with who marked it and when.

### Crews
- Whenever a crew is suggested, confirmed or given a new time, it has just as many people as the job needs, and includes everyone that it requires. Each of them has offered all of that time, which is within the job's limits and hasn't passed. That goes for later days too, and the hint of when you could complete a crew also keeps to the limits.
- No such crew could have started earlier than the one that's suggested. Nobody is picked for it over a free housemate who has helped less, unless the job requires them.
- Nobody is confirmed for two jobs at once.
- While a confirmed job's time hasn't ended, every listed job that it comes directly after stays confirmed to end by its start. So when a crew falls through, so does that of each job that comes after it, down the chain, all or nothing. The chain stops at a job whose time has ended.
- A confirmed job's time is changed only until it has ended. That never changes its crew or its length, anyone's free times or minutes of help, or any other job. A change that's refused changes nothing, and emails nobody.

### Email
- Someone whose emails have all reached them turns up for just the jobs that still need them, at the right times. So every time still to come that they were told of, and that no longer stands, is taken back under the title that they knew. That leaves out a change that they made, and a job that's marked done once it has begun, since neither is emailed.
- An email that calls off a time also says where its reader stands with that job as it's sent: needed at a time that it gives, or not needed for it at any time to come.
- Once the household's zone is set, the page and the emails give the same time for a job, by the server's rules for that zone.

## Other rules that a user would notice

### People
- The organizer is a role in the household, which several people may have, and not whoever listed a job.
- Names count as the same if they differ only in case, extra spaces or invisible characters. Letters that look alike in two alphabets still differ.
- Someone who is invited counts as a housemate straight away. Their invitation holds its address, whatever the capitals, until it's accepted or withdrawn, even once its link has expired. Inviting another name there is refused, and says whose it is. The same name gets a new link, and keeps its first spelling.
- A job that requires someone who has moved out waits until it's edited.
- Whoever moves back in keeps their minutes, their history, the jobs that they listed, and their place in any crew whose time had ended. Moving back in someone who already lives here changes nothing.
- An organizer whom ADMIN_EMAIL adds is called Organizer, or Organizer 2 and so on if that's taken. One is added even to a full household, which could otherwise be locked out. A full household refuses only what would add someone, so a new link can still be sent.

### Times
- All times are shown in the household's zone, wherever the reader is. Until an organizer has set that, pages use the device's zone, and emails and jobs' limits use UTC, and say so.
- A time that ends on a later day at home names that day too, on a page or in an email, unless it ends at the midnight that closes its first day. Free times are listed and drawn a day at a time.
- If the clocks change after a job's start and by its end, each end is labeled, on a page and in an email, as in "01:30 BST to 01:30 GMT". Until the zone is set, the page's labels are the device's offsets from UTC. Only a job's time is labeled, and not a free time.
- In a free time or a job's new start, a time of day that the clocks skip stands for the moment that they change, and one that they repeat stands for its first pass. The exception is the day and start that a job already has, which stand for its own time.
- In a free time or a job's hours, an until of 00:00 is the midnight that closes the day.

### A job's limits
- Dates and hours go by what the calendar and the clock at home show at each minute. So both passes of a repeated hour count, and a job may cross midnight where both sides are allowed.
- The first and last days are both included. With no day of the week ticked, any will do. A blank from is the start of the day, and a blank until is its end.
- A job that has left the list isn't shown or counted among those that another comes after, even if it leaves while the form is open.
- A job with no time gives the first reason that applies: its last day has passed, it's waiting for other jobs, a crew is free only outside its limits, or too few are free. The first two have their own headings, and the others are "Short of hands". A crew that's free only before an earlier job ends is outside the limits. A job whose last day has passed stays on the list, to be edited or removed.

### Suggestions
- The earliest time comes before the fairest crew. Suggestions begin from the next quarter hour, and later days are offered too. One job may start at the minute that another ends.
- Help is minutes done plus minutes confirmed. A newcomer starts with none, so is picked first until they catch up. Of two people who have helped equally, whoever joined first is picked. An organizer may confirm any complete, free crew, fair or not.
- Each job gets its own earliest time, so two suggestions may want the same person at once. Each names up to three that it overlaps, and counts the rest. Confirming one may leave the others with no time.

### Changing a job's time
- The new start can be any minute that hasn't passed, even while the job is under way. Its own old time doesn't count as busy. A change that would put jobs out of order is refused, and names the other job, so to put off a chain, an organizer starts with its last job.
- Choosing the time that a job already has changes nothing and emails nobody, even if that time has begun.
- "Change the time" is on the job's screen, and not on the board. Its form stays open, with what was typed, if the job is meanwhile done, called off or given another time. Sending it is then refused. If the job has another time, the form shows that, and can be sent again.

### How a crew ends
- A job can be marked done early, which frees its crew. One whose time has passed stays confirmed until it's marked done or called off.
- Dropping out withdraws that member's time, and puts the job back on the list. A crew that's called off, even down a chain, keeps its free times.
- "It didn't happen" asks first. It puts the job back on the list, and nobody gets the minutes. So does "Call off" after a job's time, and both say so.
- A job whose crew was called off down a chain says which job it was waiting on, by the title that that had then. If whoever moved out was in that crew too, it says that instead.
- The question before a call-off, a drop-out, "It didn't happen" or a move out names the later jobs that would lose their crews. If another would by the time that it's accepted, nothing changes, and they're told to try again.

### Email
- A crew is emailed when it's confirmed, when its time is changed, when it's called off before its time has ended, and when its job is marked done before the minute that it starts. Whoever made the change isn't, and nobody gets more than one email for each change to a job.
- Each email names its job and time. One about a new time also gives the old one, one about a job that's done says who marked it, and a call-off gives the job's new title if it needs its reader under one. An email names no other job, except that one which takes back a time lists the reader's other jobs with the same title.
- An email is tried until the time that it's about has ended, and never goes out after that. It's dropped sooner if it has gone stale:
  - A confirmation is stale if the job is done or called off, or has another title, time or crew.
  - The news of a new time goes stale in the same way, and a call-off of the old time then takes its place.
  - A call-off is stale only if that job needs its reader again at just that time, under the same title. So if the job is confirmed for an overlapping time while its call-off is waiting, both emails go.
  - The news that a job is done is never stale.
- The server doesn't know which emails were read. So after an outage, someone may get the call-off of a time that they never heard of.
- Someone who has moved out gets no email about a crew. If they move back in before its time has ended, they get its call-off within about ten minutes.

### Screens
- On My free times, no job partly covers a label. A free time's label moves to a gap between its jobs, and is shown whole or not at all. A label that has no room beside a job is left out, and a phone's calendar has none.
- On a phone 360 pixels wide, whatever anyone is called, the day in "Who's free" is at least 180 pixels wide, its hours don't overlap, and no screen scrolls sideways. Each name is above its day there. Names wrap, apart from the household's and your own in the top bar, which are shortened.

### Sizes
- A household has up to 20 people, and 100 jobs that aren't done. A job takes up to 24 hours, and comes directly after up to five others.
- Each person can enter up to 200 separate free times, within the next year. At 200, a withdrawal that splits one in two is refused, though dropping out is never refused for that.
- The history lists the latest 200 jobs, and the totals of help count them all.
