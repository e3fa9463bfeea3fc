# Reviews

## 2027-01-06, at a16fc40
**No bug was found.** Some of the known gaps can lose work or mislead, and are listed below for the owner.

### What was tried
All of it was in the built program, on a terminal.
- **`A`:** the ticket's cases, or close variations; titles in five scripts, with emoji, and either side of the longest name; two titles with one name; and two copies taking turns at one card, with a change made while the question was up.
- **Files:** `dances` as a file, a link and a broken link, and moved, replaced or deleted while in use; a folder, a pipe or a link where the card goes; and cards opened through links and by other spellings of their paths.
- **Cards:** cut short, empty, twice in one file, with CR LF or a byte order mark, and with notes and titles that look like other lines.
- **Rescue:** closing the terminal while composing, playing, in a dialog, on a page and after Ctrl-Z; Ctrl-C; and 14 signals.
- **The screen:** about 20,000 random keys, sizes from 1 by 1 to 300 by 100, and two rounds beat by beat with 4, 5 and 6 couples. Nothing panicked.
- **Size:** opening, editing and saving 100,000 figures took 2 s. With 50,000 notes, or a note or title of a megabyte, it took under 1 s.

A full disk and a read-only card or folder weren't tried.

### For the owner to decide
The worst come first.

1. **The next dance can replace the one that `A` has just kept, unasked.** Press `NbsA`, and then `NccA`: dances/untitled.txt has only the circles. That's the open question in NOTES.md, and it also happens if both dances are given the same title. A new title protects the first dance only from `A`. Save "Butter" with `A`, press `N`, write "Other" and press `qy`: dances/butter.txt now holds Other, and Butter is gone. The ticket asks for that, but the question on the way out doesn't name the file. Should a save ask when `N` has been pressed since the last one?
2. **Some `>` lines of your own are dropped without a word.** Add `> teach slowly` or `> Note: mine` straight after a card's last line, open it and press `S`. The line is gone, as README.md warns. So is a paragraph of your own that begins like the program's, such as `> Warning. Floor is slippery` or `> Progresses nicely with beginners`. Should those be refused, as other remarks are?
3. **Three pass throughs in a row "progress".** `Nppp` and `Nppnp` are both judged to end one place along, with no warning about reach, since turning round is free and a pass can go back through the same couple. Dancers who heard those calls would keep walking, and end three places along. Should a pass that turns everyone back get a warning?
4. **`q` doesn't notice that the saved card has gone.** Press `zA`, delete or overwrite dances/first-night.txt from elsewhere, and press `q`. It quits without asking, though it had the only copy. Should it look at the file first?
5. **`A` refuses more links than NOTES.md says.** Make dances/first-night.txt a link to a copy of the sample beside it, and open it by that name. `S` saves, but `A` says "Not saved: access is denied" of the same path. It says that too if `dances` is a link to the starting folder or its parent. Nothing is lost.
6. **With six couples at 80 by 24, one dancer can partly hide another.** On the sample, press `CC` and step to beat 6: Lark 1 and Robin 2 read `L1↗2↙`. No name was hidden with four or five couples.
7. **SIGABRT from elsewhere ends the program with no rescue.** README.md's exception is for a signal that can't be caught, which a reader wouldn't take this one to be. The other 12 that ended it all rescued the dance.
