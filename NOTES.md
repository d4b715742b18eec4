# Notes

## Open questions
None.

## Rules that must always hold
1. No record is ever lost or doubled. Each is in exactly one slot, in the gripper or on the turntable.
2. When a record plays, everyone who is waiting for it is served, once, and everyone else keeps their place in line.
3. My tip depends only on how many later requests were played ahead of mine, and being passed over never makes it larger.
4. The tally is honest. Silence is counted only while no song plays, a song is wrong only if nobody was waiting for it, and nothing changes after closing time.
5. If I cue a record before the song fades, there's no silence, and the song isn't cut short.
6. The arm stays on its rail, stops where the marker says it will, and moves a record only where it's standing still.
7. The machine does nothing that I didn't tell it to, and a pause lasts until I end it.
8. While I can see the night, no key but Ctrl-C ends it early unless I was asked and answered y.
9. If I'm asked and I carry on, the night is exactly as I left it.
10. A capital does just what its small letter does.
11. Each night after Monday opens with every record exactly where the night before left it.
12. Quitting between nights and coming back gives exactly the week that I'd have had by playing on.
13. The week's takings are the sum of its finished days, each counted once.
14. A week's file is always a whole save, and one that the game refuses is left untouched.
15. When I go on from the ledger, Monday opens with every record exactly where Sunday left it.
16. None of last week's takings count toward the new week's.
17. A save never replaces something that the game would refuse to open.
18. Quitting by q or y never loses a finished day that could be saved at that moment.
19. A night never runs for more than 30 seconds without me.

## Other rules
- The night runs from 8:00 to midnight, at a minute a second. It stops on the stroke, even in the middle of a song. Those still waiting tip nothing, and cost nothing.
- There are 18 records and 22 slots. On a single night or the first Monday in a file, record A is on the turntable and the rest are shuffled. The song that a night opens with plays from its start, and isn't a wrong song.
- The turntable is never empty: playing a record swaps it with the one that was there. The gripper can't swap with a full slot.
- A request is served, and its tip is paid, when its song starts.
- Being passed over counts requests, not songs, so one song that answers three later requests passes an earlier customer over three times. Requests that the same song answers aren't ahead of each other.
- A wrong song is a record that nobody is waiting for when it starts to play.
- Driving, braking or a crash calls off a cue, or a Space that hasn't acted yet. Nothing else does: a second Space, a pause, the question and a terminal that's too small all leave it standing.
- After the gripper moves a record, the arm is held for 0.3 s. A drive key in that time is remembered, and Space only brakes. A jammed arm ignores every key. The hint offers Space, and the marker is filled in, only when Space would move or cue a record.
- An arm that stops between two places creeps to the nearer.
- A customer has one request at a time, and never asks for the record on the turntable. A regular whose hours are over still waits for a request that they've made.
- Customers stop asking while the line is full. It holds two requests at opening, and six by closing.
- A night's number, from 0 to 4,294,967,295, fixes the rack and the crowd's luck. Who asks for what also depends on how the night is played. Outside a week, Enter at closing goes on to the next number, and to 0 after the last.
- Takings can be negative. The boss gives two stars from $8, three from $16, four from $23 and five from $28.
- A record that several people are waiting for shows the earliest of their places in line.
- From the key that opens the diner until closing time, in play or in a pause, q stops the night and asks "Quit, and lose this night?" The question leaves the rack and the arm in view, and names the keys that answer it. Before opening, on the closing tally and on the ledger, q quits at once, unless a save has failed and fails again.
- At the question, y quits with status 0. Space, Enter or p carries on, and that Space doesn't work the gripper. n or Esc leaves the night paused, with the instructions showing. Every other key is ignored, even a second q. In every other way the question is a pause, and at any other time y and n do nothing.
- Ctrl-C and signals end the program at once, even at the question.
- Alt with a letter counts as Esc and then that letter, since a terminal sends the two alike. Function keys do nothing, though some are sent with a capital in them.
- The night stands still while the terminal is too small. There q quits at once, and no other key answers the question, which is still up when the terminal is large enough again.
- The 30 seconds without a key are the night's own, so they stand still with it. Enlarging a terminal that was too small doesn't start them again, and nor does a key that's pressed there.
- The instructions explain cueing, and in a week the ♡.
- Without `--week`, nothing is saved.

## Other rules of a week
- The first Monday in a file is exactly night N, where N is the week's number. A later week's Monday differs from night N only in its rack, which is the one that Sunday's last closing left. Tuesday has the crowd's luck of night N + 1, and so on, and the next week is N + 7. All of these wrap to 0 after the last number.
- A week that was begun before racks were kept from week to week still has its number's shuffled rack on Monday. Enter on its ledger keeps the rack, even if the week was finished back then.
- On each night after Monday, exactly two regulars have a new favorite, which nobody loved the night before. The six sets of hours are dealt out again, never just as they were. Both follow from the week's number and the day alone. The trucker, the nurse and the sailor don't change.
- From 11:00 pm and on the tally, a ♡ marks each filed record that has no ♥ and is a favorite tomorrow. That includes the favorite of a regular who has gone home. Sunday's tomorrow is the next week's Monday, which has the usual favorites.
- A replay starts from the rack that the day opened with. Until it closes, the earlier result stays saved, and still counts in the takings so far. A day can't be replayed once I've left its tally for the next day or quit.
- The ledger's first second begins again whenever it comes back on the screen: after q's question, which Enter also answers, and after the terminal was too small.
- The earlier best is the highest total of the file's finished weeks before this one, even if it's negative.
- The week is saved when it begins, at each closing time, before the tally shows, and when a failed save is tried again. A new file is made before the terminal is taken over.
- Only a q that asks or quits, or a y that quits, tries a save again, and only while "Not saved" shows. A second q at the question doesn't, and nor do Ctrl-C and signals. A file that's removed or replaced after a good save isn't noticed until the next.
- Of two games on one file, each plays its own week, and the last to save wins. One that meets the other's save waits for it to end.
- A link that leads nowhere isn't a missing file. It's refused at the start, and a save to it fails.
- Saves follow a working folder that's renamed, with no warning. They fail if a folder that FILE names is renamed, as in `--week diner/w`.
- A start finds out whether FILE can be saved to by saving its own bytes back. So it's also refused on a full or failing disk, and a start that isn't refused changes its modification time and parts it from any hard link, as every save does.
- A file that can't be read, made or saved to, isn't a whole save or describes an impossible week is named on standard error, with status 1. A week is impossible if it has over seven days, a rack without each record exactly once, a day's takings outside -$24.00 to $204.00, which no play can pass, or a best outside seven times that. A pipe, a device or a file of over 1 MB isn't read as a save. `--night` with a file that exists is refused with status 2, whatever the file holds.
- After a save fails, every screen says "Not saved" until one works. If q's own try fails too, it asks wherever the game can be seen, and the question names what would be lost. Before opening, on the tally and on the ledger, y quits, and n, Esc, Space, Enter and p all just go back to that screen.
