# Notes

## Open questions
- With a working relay, people should get no more emails than they used to. Is one exception acceptable? If a job is confirmed again, for an overlapping time, while its call-off is still waiting to go, the call-off is sent as well as the confirmation, since nothing else would take back the old time. That takes a slow relay, or someone who moved back in under ten minutes ago. Nobody gets more than one email for each change to a job.

## Rules that always hold

### Who may see and do what
- **A visitor** sees nothing of the household, and can't join without an organizer's invitation.
- **A housemate** sees every job, when each housemate is free, and how much each has helped. They list jobs, and edit or remove those that they listed.
- **A member of a crew** can also mark its job done, or drop out.
- **An organizer** is a housemate who also confirms crews, changes their times and calls them off, edits or removes anyone's job, invites people, gives roles, moves people out, and sets the household's name and time zone. Only organizers see email addresses.
- **Someone who has moved out** sees and does nothing, is never suggested or confirmed, and stays in no crew whose time hasn't ended.
- **Someone who moves back in** is a plain housemate with no free times, whenever they left.

### Suggestions
- A suggested crew has just as many people as the job needs, includes everyone that it requires, and is free for its whole length, at a time within the job's limits.
- No such crew could have started earlier.
- Nobody is picked over a free housemate who has helped less, unless the job requires them.

### A job's limits
- No job is suggested, newly confirmed or given a new time for any minute outside its dates and hours, in the household's zone. That goes for later days too, and for the hint of when you could complete a crew.
- A job is suggested or confirmed only once every job on the list that it comes directly after is confirmed, and starts no earlier than they all end. A job that's removed or done holds nothing up.
- While a confirmed job's time hasn't ended, every job on the list that it comes directly after is confirmed to end by its start.
- No job on the list comes after itself, even through others.
- A last day isn't before the first, an until is after its from, and a job's hours aren't shorter than the job.
- No limit stops a member marking a job done, and a change of zone leaves confirmed crews alone.

### Crews
- Only an organizer confirms a crew.
- Only an organizer changes a confirmed job's time, and only until that has ended. Doing so never changes its crew or its length, anyone's free times or minutes of help, or any other job. The rules for a confirmation hold for the new time.
- A change of time that's refused changes nothing, and emails nobody.
- A confirmed crew has just as many people as the job needs, and includes everyone that it requires.
- Nobody is confirmed for a time that they didn't offer, or have withdrawn.
- Nobody is confirmed for a time that has passed.
- Nobody is confirmed for two jobs at once.
- Once the household's zone is set, the page and the emails give the same time for a job, by the server's rules for that zone.
- Only an organizer or one of its members calls off a crew. The one exception is that when a crew falls through, so does that of each job that comes after it, down the chain, all or nothing. The chain stops at a job whose time has ended.
- Only a member of its crew marks a job done.
- A job that's done stays done, is never back on the list, and counts once. It's recorded as it was confirmed, with who marked it and when.
- Someone whose emails have all reached them turns up for just the jobs that still need them, and at the right times, including when a job is done early or its time is changed.
- Once someone's emails have arrived, they take back every time still to come that the reader was told of and that no longer stands, under the title that the reader knew. That leaves out a change that the reader made, and a job that's marked done once it has begun, since neither is emailed.
- An email that calls off a time also says where its reader stands with that job as it's sent: needed at a time that it gives, or not needed for it at any time to come.

### Jobs, times and people
- A job takes at least two people.
- Nobody lists a job in someone else's name, and a job stays in the name of whoever listed it.
- Only whoever listed a job, or an organizer, edits or removes it, and not while it has a crew.
- Nobody adds to someone else's free times, or changes those of someone who goes on living here. The only change to another's is that moving them back in clears them all.
- Nobody withdraws a time while they're confirmed for it. A member does so only by dropping out, so that the rest of the crew is told.
- No two of a person's free times touch. Those that would touch or overlap become one.
- Only an organizer changes the household, or who lives in it.
- Nobody is given a name that another housemate has, and nobody changes someone else's name.
- An invitation never changes who someone is, or whom a job requires.
- A person is never removed, since jobs and their history go on naming them.

## Other rules that a user would notice
- The organizer is a role in the household, which several people may have, and not whoever listed a job.
- Help is minutes done plus minutes confirmed. A newcomer starts with none, so is picked first until they catch up.
- The earliest time comes before the fairest crew. Fairness chooses among those who are free then, and later days are offered too.
- An organizer may confirm any complete, free crew, fair or not.
- One server is one household. All times are shown in its time zone, wherever the reader is. Until an organizer has set that, pages use the device's zone, and emails and jobs' limits use UTC, and say so.
- A time that ends on a later day at home names that day too, on a page or in an email, unless it ends at the midnight that closes its first day. Free times are listed and drawn a day at a time.
- If the clocks change after a job's start and by its end, each end is labeled, on a page and in an email, as in "01:30 BST to 01:30 GMT". Until the zone is set, the page's labels are the device's offsets from UTC. A free time has no such labels.
- In a free time, a time of day that the clocks skip stands for the moment that they change. One that they repeat stands for its first time.
- A job's dates and hours go by what the calendar and the clock at home show at each minute. So both passes of a repeated hour count, and a job may cross midnight where both sides are allowed.
- A job's first and last days are both included. With no day of the week ticked, any will do. A blank from is the start of the day, and an until that's blank or 00:00 is the midnight that closes it.
- A job comes directly after up to five others. One that has left the list isn't shown or counted, even if it leaves while the form is open.
- A job with no time gives the first reason that applies: its last day has passed, it's waiting for other jobs, a crew is free only outside its limits, or too few are free. The first two have their own headings, and the others are "Short of hands". A crew that's free only before an earlier job ends is outside the limits.
- A job whose last day has passed stays on the list, to be edited or removed.
- On My free times, no job partly covers a label. A free time's label moves to a gap between its jobs, and a label that has no room beside a job is left out. A free time's label is shown whole or not at all, however short the time. A phone's calendar has no labels.
- On a phone 360 pixels wide, whatever anyone is called, the day in "Who's free" is at least 180 pixels wide, its hours don't overlap, and no screen scrolls sideways. Each name is above its day there. Names wrap, apart from the household's and your own in the top bar, which are shortened.
- Suggestions begin from the next quarter hour. One job may start at the minute that another ends.
- Each job gets its own earliest time, so two suggestions may want the same person at once. Each names up to three that it overlaps, and counts the rest. Confirming one may leave the others with no time.
- Of two people who have helped equally, whoever joined first is picked.
- A confirmed job's time can be changed to any minute that hasn't passed, even while it's under way. Its own old time doesn't count as busy. It can't start before a job that it comes directly after ends, or end after the start of one that comes directly after it and whose time hasn't ended. A change that would break that order is refused, and names the other job, so to put off a chain, an organizer starts with its last job.
- Choosing the time that a job already has changes nothing and emails nobody, even if that time has begun.
- A new start is read as a typed free time is. The exception is the day and start that the job already has, which stand for its own time, even in the second pass of a repeated hour.
- The form for a new time stays open, with what was typed, if the job is meanwhile done, called off or given another time. Sending it is then refused. If the job has another time, the form shows that, and can be sent again. "Change the time" is on the job's screen, and not on the board.
- Dropping out withdraws that time, and puts the job back on the list. Calling off a crew withdraws nobody's time.
- A job can be marked done early, which frees its crew. One whose time has passed stays confirmed until it's marked done or called off.
- "It didn't happen" asks first. It puts the job back on the list, and nobody gets the minutes. So does "Call off" after a job's time, and both say so.
- A crew that's called off down a chain keeps its free times, and gets the usual email, which leaves out whoever set it off. Its job says which job it was waiting on, by the title that that had then. If whoever moved out was in that crew too, it says that instead.
- The question before a call-off, a drop-out, "It didn't happen" or a move out names the later jobs that would lose their crews. If another would by the time that it's accepted, nothing changes, and they're told to try again.
- Moving someone out calls off their crews for jobs that haven't ended. A job that requires them waits until it's edited.
- Whoever moves back in keeps their minutes, their history, the jobs that they listed, and their place in any crew whose time had ended. Moving back in someone who already lives here changes nothing.
- A crew is emailed when it's confirmed, when its time is changed, when it's called off before its time has ended, and when its job is marked done before the minute that it starts. Whoever made the change isn't. Each email names its job and time. One about a new time also gives the old one, and one about a job that's done says who marked it.
- A call-off gives the job's new title, if it needs its reader under one. An email says nothing of any other job, except that one which takes back a time lists the reader's other jobs with the same title.
- An email that the relay doesn't take is tried again until the time that it's about has ended. It's dropped sooner if it has gone stale. A confirmation has if the job is done or called off, or has another title, time or crew. A call-off has only if that job needs its reader again at just that time, under the same title. The news that a job is done never has.
- The server doesn't know which emails were read. So after an outage, someone may get the call-off of a time that they never heard of.
- An email about a new time goes stale as a confirmation of that time would. Its reader may still have the old time in mind, so a call-off of the old time then takes its place, and is tried and dropped like any other.
- No email about a crew goes out once its time has ended. One that never gets through is only logged.
- Someone who has moved out gets no email about a crew. If they move back in before its time has ended, they get its call-off within about ten minutes.
- Names count as the same if they differ only in case, extra spaces or invisible characters. Letters that look alike in two alphabets still differ.
- Someone who is invited counts as a housemate straight away.
- An invitation holds its address, whatever the capitals, until it's accepted or withdrawn, even once its link has expired. Inviting another name there is refused, and says whose it is. The same name gets a new link, and keeps its first spelling.
- A new ADMIN_EMAIL adds an organizer, called Organizer, or Organizer 2 and so on if that's taken. It does so even in a full household, which could otherwise be locked out. A full household refuses only what would add someone, so a new link can still be sent.
- A household has up to 20 people, and 100 jobs that aren't done. A job takes up to 24 hours. Each person can enter up to 200 separate free times, within the next year. At 200, a withdrawal that splits one in two is refused, though dropping out is never refused for that.
- The history lists the latest 200 jobs, and the totals of help count them all.
