# Reviews

## 2027-01-07, of af9d201 (closing marks)
**No bug found.**

### What was tried
All of it ran from a separate program that added the package, starting with README.md's example.

- 60,000 random scripts (about 400,000 screens) against a new model that never pauses, written from
  the tickets and NOTES.md. They had empty texts, loops and conditions, stray `<`s, ranges at the ends
  of Int, screen limits from 0 up, and odd labels, More labels and closing marks. Every screen agreed,
  and so did which scripts fault or are refused. No token was longer than `script.deepest`.
- 57,000 of those on the version before closing marks. The same ones build, with the same first
  screen and token.
- 7,680 ways to damage a token, and scripts that differ by one in a large number, in the order of a
  menu, or in a screen option. No bad token was taken.
- Menus, `when`s and conditions of 100,000 parts, surveys of 1,000 variables, and deep nesting. Each
  took under 0.5 s to build, and a reply of a megabyte took at most 30 ms. `build` runs out of stack
  sooner than README.md said: at 70,000 nested menus in loops. No real script is near that.

### For the owner to decide
Each of these follows a ticket, or is in README.md or NOTES.md, but could hurt a voter. Worst first.

1. **A right answer can be marked wrong again, if the labels have marks.** `build` refuses the menu
   "0", "1", "2", but takes "0.", "1.", "2.". There the reply "1." picks "1.", while "1", "1)" and "1!"
   pick "0.", with no warning. So a phone's full stop changes the answer. With "0?", "1?", "2?", both
   "1" and "1." pick "0?". Should `build` refuse these menus? That's the open question in NOTES.md.
2. **A screen limit can change what a reply does,** despite rule 11. Add the choice "More..." to the
   seven counties. With no screen limit, "more" and "More." pick it, and at a limit of 70 they turn the
   page. The other way round, with the More label "Next..." and a choice "Next", the reply "next" picks
   the choice, and "Next." turns the page. Should `build` refuse these too?
3. **An added full stop can pick another label.** With "Vote?" and "Vote", the reply "vote" picks the
   second, and "Vote." the first. Should labels that differ only in their marks be refused?
4. **Some plain answers still cost a retry.** These do: "نعم؟", "نعم،" and "是！", with those languages'
   own marks; "Evet…"; "Evet !" with a no-break space; "١" after a right-to-left mark (U+200F); "Sí"
   with a separate accent; and "HAYIR" for "Hayır". Should any be taken?
5. **A trailing space can cost a message that's empty.** At a screen limit of 30, saying a word of 22
   letters and a space shows the word and "0. More", and the next screen has no text. Should an empty
   last piece be dropped?
6. **A script can be refused for a break that never happens.** Ask "Card?" for 0 to 99,999,999, and
   then say `<card> is valid`. At a screen limit of 160 and a token limit of 8, it's refused for
   holding card at that line, though the line always starts a screen. Is that worth measuring exactly?
