# Reviews

## 2027-01-07, at dbcca9a
**No bug found.**

I read the code, and ran the built program on a real terminal.
- **Play.** Whole nights in real time, on Monday, in midweek and on Sunday. A replay, a cue, and the ledger into the next week and through a restart, with a full gripper and an empty one. Week 4,294,967,295, which wraps to 6. The racks, hearts and takings were right.
- **Saves.** The largest and smallest figures and one past each limit on a day's takings, eight days, a doubled record, the same save twice, one inside another, a repeated or missing field, a byte-order mark, deep nesting, and 1 MB and a byte more. Each was taken up, or refused and left untouched.
- **FILE.** Links, whether good, dangling or looped, a hard link, a pipe, a device, a folder, and odd or 255-byte names. FILE or its folder removed, renamed or replaced during play.
- **The terminal.** Alt and function keys, a paste, a flood of keys, Ctrl-Z and `fg`, Ctrl-C, sizes from 1 by 1 to 500 by 150, and a pipe in place of the terminal.
- **Not tried.** Permissions, since I ran as root, and a full disk.

### For the owner to decide
Each of these is as README.md or NOTES.md says, but can cost a player something.
1. **A failed save can't be tried again.** With `--week diner/w`, rename `diner` during Sunday, and press Enter twice after closing. Rename it back. q still offers only to lose "Sunday in week 42 and the start of week 49", and the one way to keep them is to play another whole night. In a terminal of 79 by 24, q loses them without asking. Should q try the save once more?
2. **A save replaces whatever has FILE's name by then, with no warning.** I left a game on week 42's ledger, put week 70 with a best of $190.00 in its file, and pressed Enter. The file then held week 49 with a best of $7.00. You've already ruled that the last game to save wins. But a text file that was put there during a night was replaced too, and so was the target of a link.
3. **A doubled Enter on Sunday's tally skips the ledger for good.** The second press begins the next week and saves it, so the seven days' takings are gone unseen. Only the best total is kept.

### Too small to call bugs
- Alt-Shift-O does nothing, where NOTES.md would have it pause as Esc does. A terminal begins some function keys with the same two bytes.
- After `ESC [ 23 $` (Shift-F11 in rxvt) or `ESC [ M` (F1 on a SCO console), a q that came 0.7 s later was lost.

## 2027-01-07, second review, at 9e66a5e
**No bug found.**

I read the code, and ran the built program on a terminal, where the review above hadn't looked.
- **Busy nights.** A script played 21 nights in real time from the screen alone, and kept its own books. It served the line in order, newest first or at random, with wrong songs among them. That took in two whole weeks and the Monday after each, one with a restart after every night. Every tip, tally, ledger and save agreed with its books, each rack carried over, and each ♡ was a favorite the next night.
- **Time.** Each of those nights took 240.0 s. The clock also kept time under a held key, constant resizing and a slow terminal, and didn't jump after the process was stopped for 8 s.
- **The disk.** A full disk, a quota, a limit on file size, a refused write or rename, and a failed sync. Each left a whole save or no new file, and said so. Syncs of 2 to 20 s, with keys or a signal during them, left a whole save too. I injected the errors and delays with strace, so real permissions are still untried.
- **Older saves.** The build from before racks were kept (7336728) and this one open each day of three weeks with the same rack and regulars. The old build refuses a save with a kept rack, and leaves it untouched.
- **Starting and ending.** Odd and repeated options, keys typed ahead, hand-edited saves, each control key, other kinds of terminal, `NO_COLOR`, signals, and a terminal that closes.

### For the owner to decide
These follow the three above, which are still open. Neither breaks a written rule, but each can cost a player a day.

4. **A terminal that hangs spoils the day for good.** On Wednesday at 8:04 pm I stopped reading the game's output, as when a remote connection drops, and closed the terminal four minutes later. The night had run on unseen, and was saved at -$22.80. The next start was Thursday, so Wednesday couldn't be replayed. Closing the terminal at 8:04 would have lost only the attempt. Should the night stand still when it can't be drawn, as it does in a terminal that's too small?
5. **A save that can be read but not written is taken up with no warning.** "Not saved" first shows at closing time, after the night has been played, and by item 1 that save can't be tried again. A new file that can't be made is refused at the start. Should this one be too?

### Too small to call bugs
- Ctrl-C waits for a save that's under way, where NOTES.md says "at once". With two syncs of 10 s it took 19 s, and the save was kept. SIGTERM or a hang-up during the first sync drops the save, and so the night that had just closed.
- `--week w --night 42` with no terminal makes `w` and then fails, so the same command on a terminal is refused with status 2.
- An arrow key whose Esc arrives 80 ms before the rest, as it might on a poor connection, pauses the night.
