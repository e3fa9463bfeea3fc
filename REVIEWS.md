# Reviews

## 2027-01-06, at a16fc40
**No bug was found.** Some of the known gaps can lose work or mislead, and are listed below for the owner.

### What was tried
All of it was in the built program, on a terminal.
- **`A`:** the ticket's cases, or close variations; titles in five scripts, with emoji, and either side of the longest name; two titles with one name; and two copies taking turns at one card, with a change made while the question was up.
- **Files:** `dances` as a file, a link and a broken link, and moved, replaced or deleted while in use; a folder, a pipe or a link where the card goes; and cards opened through links and by other spellings of their paths.
- **Cards:** cut short, empty, twice in one file, with CR LF or a byte order mark, and with notes and titles that look like other lines.
- **Rescue:** closing the terminal while composing, playing, in a dialog, on a page and after Ctrl-Z; Ctrl-C; and 14 signals.
- **The screen:** about 20,000 random keys, sizes from 1 by 1 to 300 by 100, and two rounds beat by beat with 4, 5 and 6 couples. Nothing panicked.
- **Size:** opening, editing and saving 100,000 figures took 2 s. With 50,000 notes, or a note or title of a megabyte, it took under 1 s.

A full disk and a read-only card or folder weren't tried.

### For the owner to decide
The worst come first.

1. **The next dance can replace the one that `A` has just kept, unasked.** Press `NbsA`, and then `NccA`: dances/untitled.txt has only the circles. That's the open question in NOTES.md, and it also happens if both dances are given the same title. A new title protects the first dance only from `A`. Save "Butter" with `A`, press `N`, write "Other" and press `qy`: dances/butter.txt now holds Other, and Butter is gone. The ticket asks for that, but the question on the way out doesn't name the file. Should a save ask when `N` has been pressed since the last one?
2. **Some `>` lines of your own are dropped without a word.** Add `> teach slowly` or `> Note: mine` straight after a card's last line, open it and press `S`. The line is gone, as README.md warns. So is a paragraph of your own that begins like the program's, such as `> Warning. Floor is slippery` or `> Progresses nicely with beginners`. Should those be refused, as other remarks are?
3. **Three pass throughs in a row "progress".** `Nppp` and `Nppnp` are both judged to end one place along, with no warning about reach, since turning round is free and a pass can go back through the same couple. Dancers who heard those calls would keep walking, and end three places along. Should a pass that turns everyone back get a warning?
4. **`q` doesn't notice that the saved card has gone.** Press `zA`, delete or overwrite dances/first-night.txt from elsewhere, and press `q`. It quits without asking, though it had the only copy. Should it look at the file first?
5. **`A` refuses more links than NOTES.md says.** Make dances/first-night.txt a link to a copy of the sample beside it, and open it by that name. `S` saves, but `A` says "Not saved: access is denied" of the same path. It says that too if `dances` is a link to the starting folder or its parent. Nothing is lost.
6. **With six couples at 80 by 24, one dancer can partly hide another.** On the sample, press `CC` and step to beat 6: Lark 1 and Robin 2 read `L1↗2↙`. No name was hidden with four or five couples.
7. **SIGABRT from elsewhere ends the program with no rescue.** README.md's exception is for a signal that can't be caught, which a reader wouldn't take this one to be. The other 12 that ended it all rescued the dance.

## 2027-01-06, a second review, at 214ffa9
**Two bugs were found.** Neither loses work or gives a false green tick.

### Bugs
1. **A figure that's out of reach can make or spoil a progression.** README.md rules that out, and calls it proved: "A figure that's out of reach neither makes nor spoils a progression." So each of these dances should get the verdict on progression that it gets with a pause in that figure's place.
   - **It spoils one.** Press `Nbsswns`: Neighbors balance, Neighbors swing, Partners swing with the next, Neighbors swing. The third figure is out of reach, and its warning ends "Nobody moves." The verdict is "Doesn't progress: everyone ends two places along." With a pause there, `Nbszs`, the dance progresses.
   - **It makes one.** Press `NFc--pswnc[[----`: in Becket, Circle left 3/4, Pass through along, Partners swing with the next, Circle left 1/4. The verdict is "Progresses, but with 1 figure out of reach and not danced." With a pause there, `NFc--pz++++c[[----`, it's "Doesn't progress: everyone ends no further along; everyone ends on the wrong side."

   In both, the floor shows the last figure danced with new neighbors, and couples 2 and 3 out. NOTES.md says that "neighbors" means the next ones "after a figure with them", and doesn't say whether one that isn't danced counts. A slide that isn't danced doesn't. If the owner wants this one to count, it's README.md's promise that's wrong.
2. **A swing on the diagonal ends with the couple drawn facing the wrong way.** Press `Ndwwww]dww]swwwwG`: Ones do-si-do 1 1/2, Larks do-si-do 1 1/2, Ones swing. The foot says "ones facing down, twos up, or across if on a side". They aren't on a side, so the floor should show `L1↓` and `R1↓`, as it does after `NswwwwG`. It shows `L1←` and `R1→`. With one more `w` before the `G`, the twos also face across, and not up. This is small: their places and the verdict are right.

### What was tried
The first review looked mostly at saving, so this one looked mostly at the dancing and the keys. All of it was in the built program, on a terminal of 80 by 24.
- **The verdict, reach and hands:** 600 random cards in the three formations, at least 400 of which progress, against a separate model. They agreed on whether each progresses, on the beats that are out of reach, and on the beats and number of busy hands, into the repeat too. The model was written after reading the code, and changes neighbors as the program does in bug 1.
- **Warnings:** Tab showed each of those cards' 5,588 warnings in full, in the saved card's words.
- **The floor:** 60 random dances that progress, for two rounds beat by beat, with four or five couples. No name was ever hidden.
- **Playing:** 20 beats in 10 s, with or without a key repeating; playing on from the end of a round and of the last; the help and `C` while playing; and an empty dance.
- **Undo:** 2,000 edits, undone and redone, gave the same cards byte for byte.
- **Keys:** 27 odd inputs, among them several terminals' function keys, a mouse report, bad UTF-8 and a paste. No letter inside a function key, a report or a paste was taken for a command. Two lines pasted into the title became one.
- **Starting:** redirected input and output, odd arguments, and cards in Latin-1 or UTF-16, with bare CRs, tabs, a huge count of beats or two figures on one line. Each worked or was refused with a message.
- **A write that fails partway,** by a limit on file size: `S`, `A` and `qy` left the dance open and unsaved, the card whole, and no stray file.

A disk that's really full wasn't tried, nor was a user who can't write everywhere.

### For the owner to decide
- **A save parts a card from its hard link.** Run `ln c.txt h.txt`, open c.txt and press `zS`. h.txt keeps the old dance, and nothing says so.
- **A read-only card is replaced without asking.** Run `chmod 444 c.txt`, open it and press `zS`. It's saved, and is still marked read-only. That was as a user who can write to anything, so an ordinary one may be refused.
