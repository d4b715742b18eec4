# Notes

## Open questions
None.

## Rules that must always hold
1. No record is ever lost or doubled. Each is in exactly one slot, in the gripper or on the turntable.
2. When a record plays, everyone who is waiting for it is served, once, and everyone else keeps their place in line.
3. My tip depends only on how many later requests were played ahead of mine, and being passed over never makes it larger.
4. The tally is honest. Silence is counted only while no song plays, a song is wrong only if nobody was waiting for it, and nothing changes after closing time.
5. If I cue a record before the song fades, there's no silence, and the song isn't cut short.
6. The arm stays on its rail, stops where the marker says it will, and moves a record only where it's standing still.
7. The machine does nothing that I didn't tell it to.
8. A pause or q's question lasts until I end it, and if I carry on, the night is exactly as I left it.
9. A night never runs for more than 30 seconds without me.
10. While I can see the night, no key but Ctrl-C ends it early unless I was asked and answered y.
11. A capital does just what its small letter does.
12. Each night after a file's first opens with every record exactly where the night before left it, even from Sunday to Monday.
13. A week's takings are the sum of its own finished days, each counted once.
14. Quitting between nights and coming back gives exactly the week that I'd have had by playing on.
15. Quitting by q or y never loses a finished day that could be saved at that moment.
16. A week's file is always a whole save, and neither a start nor a save touches something that the game would refuse to open.

## Other rules of a night
- The night stops on the stroke of midnight, even in the middle of a song. Those still waiting tip nothing, and cost nothing.
- On a single night or the first Monday in a file, record A is on the turntable and the rest are shuffled.
- A request is served, and its tip is paid, when its song starts. A wrong song is one that nobody is waiting for just then, though the song that a night opens with never is.
- Being passed over counts requests, not songs, so one song that answers three later requests passes an earlier customer over three times. Requests that the same song answers aren't ahead of each other.
- A record that several people are waiting for shows the earliest of their places in line.
- Customers stop asking while the line is full. It holds two requests at opening, and six by closing. A regular whose hours are over still waits for a request that they've made.
- Only driving, braking or a crash calls off a cue, or a Space that hasn't acted yet.
- After the gripper moves a record, the arm is held for 0.3 s. A drive key in that time is remembered, and Space only brakes. A key that's pressed in a jam is forgotten.
- The hint offers Space, and the marker is filled in, only when Space would move or cue a record.
- An arm that stops between two places creeps to the nearer.
- Takings can be negative. The boss gives at least one star, two from $8, three from $16, four from $23 and five from $28.
- Nights and weeks are numbered from 0 to 4,294,967,295, and the count wraps to 0 after the last. Outside a week, Enter at closing goes on to the next number.
- A night's number fixes the crowd's luck, but who asks for what also depends on how the night is played.

## Other rules of the keys
- q's question leaves a night's rack and arm in view, and names the keys that answer it. Every other key is ignored there, even a second q, and at any other time y and n do nothing.
- The Space that opens the diner or carries on doesn't work the gripper.
- Quitting by q or y exits with status 0.
- Alt with a letter counts as Esc and then that letter, since a terminal sends the two alike. The exception is Alt-Shift-O, which does nothing, since some function keys begin the same way.
- Function keys do nothing, though some are sent with a capital in them.
- The 30 seconds without a key are the night's own, so they stand still with it. Enlarging a terminal that was too small doesn't start them again, and nor does a key that's pressed there.
- The instructions explain cueing, and in a week the ♡.

## Other rules of a week
- A regular's new favorite is one that nobody loved the night before.
- A regular's ♥ goes when they go home, so their favorite can then have a ♡.
- Until a replay closes, the earlier result stays saved, and still counts in the takings so far. A day can't be replayed once I've left its tally for the next day or quit.
- The earlier best is the highest total of the file's finished weeks before this one, even if it's negative.
- A new file is made before the terminal is taken over, and a day is saved before its tally shows.
- After a save fails, every screen says "Not saved" until one works. A second q at the question doesn't try it again, and nor do Ctrl-C and signals.
- A file that's removed or replaced after a good save isn't noticed until the next.
- Of two games on one file, each plays its own week. One that meets the other's save waits for it to end.
- A link that leads nowhere isn't a missing file. It's refused at the start, and a save to it fails.
- Saves follow a working folder that's renamed, with no warning. They fail if a folder that FILE names is renamed, as in `--week diner/w`.
- Since a start writes FILE back, it's refused on a full or failing disk. One that isn't refused changes FILE's modification time and parts it from any hard link, as every save does.
- A week is impossible if it has over seven days, a rack without each record exactly once, a day's takings outside -$24.00 to $204.00, which no play can pass, or a best outside seven times that. A pipe, a device or a file of over 1 MB isn't read as a save.
